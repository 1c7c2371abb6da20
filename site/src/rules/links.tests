// The codes from real links, one for each park. People keep their links, so never change these.
import ./run { Run }
import ./share

pub const first: List<Text> = [
  "green-0-aaaahiiiiiiiiiiiiiiiiihjhjhjhijhjhijhjhjhijhjhjhijhjhjhijhjhijhqqqqqqqqqqqqqqqqliiiiiiiiiiiiiiiiiiiiiiiiiiiiiiiiiiiiiiiiiiiiiiaaaaaaeiiiiiiiiaaaaaaaaaaaaaaaaaaaaaaabiiiiiiiiiiiiqqqqqqqaaaaaaagiiiiiiiiiiiiiiiiiiiiiiiiiiiiiiiiiiiiiiiiiiiiiiiiiiiiiiiiiiiiiiiiiiiiiiiiiiiiiiiiiiiiiiiiiiiiiihaaaaaaaaaaaaaaahiiiiiiiiiiiiiiiiiiiiiiiiiiiiiiiiiiiiiiiiiiiiiiiiiiiiiiihjhjhjhjhjhjhjhjhjhiaaaaafiiiiiiaaaaaaadddqliiiiiiiiiiiiiiiiiiiiiiiiiiiiiiiiiiiiiiiiiiiiiiiihjhjhjhijhjhjhjhijhjhjhijhjhjhiijhijhiijhijhiijhjhjhijhjhjhijhjhjhjhijhjhjhijhjhjhijhjhjhjhijhjhjhijhjh",
  "blossom-9-qqqqqpiiiiiiiiiiiiiiiiiiiiiiiiiiiiiiiiiiiiiiiiiiiiiiiiiiaaaaaaaaaaaagiiiiiiiiiiiiiiiiiiiiiiiiiiiiiiiiiiiiiiiiiiiiiiiiiiiiiiiiiiiiiiiiiihaaaaaaaaaaaaaabiiiiiiiiiiiiiiiiaaaaaaqqqqqqmiiiiiiiiiiiiiiiiiiiiiiiiiiiiiiiiiiiiiiiiiiiiiiiiiiiiiiiiiiiiiiiiiiiiiiiiiiiiiiiihjhjhjihjhjaaaaaaaaaaaaaiiiiiiiiiiiiiiiiiiiiiiiiiiiiiiiiiiiiiiiiaaaaqqqqmffffffffffffffffqqqqqqqqqqqqqqqqjfffhhhhgfffllqnmmmmmmmmmmmmqqqqnlmmqqqqqqqqqqqqqqqqqqqoiiiiiihjhjhijhjhaaaaaaaaaaaaabiiiiiiiiiiiiiiiiiiiiiiiiiiiiiiiiiiiiiiiiiiiiiiiiiiiiiiiiiiiiiiiiiiiiiiiiiiiiiiiiiiiiiiiiiiiiiiiiiihaaaaaaaaaaaaaaaaaagiiiiiiiiiiiiiiiiiiqqqjfhklllllllllffffffffaaaabeecdcccccccqmddaaaaaaaaaaaaaccccaaaaaaaaaaaaaaaaaaaafiiiiiiiiiiqqqqojihhhgfffffllllllqqpmmmmmmmmmmmmlllaaaaaaaaaaaaaaaaeeeeeeeeeeeeeeeemmmmqqqqqkiiiiiiiiiiiiiiiiiiiiiiiiiiiiiihjhjhjhjhijhjhjhjhjhij",
  "common-3-aaaaaahiiiiiiiiiiiiiiiiiiiiiiiiijhjhjhjhjhjhjhjhjhjhijhjhjqqqqqqqqqqqqqkiiiiiiiiiiiiiiiiiiiiiiiiiiiiiiiiiiiiiiiiiiiiiiiiiiiiiiiqqqqqqqaaaaaaaaaaaaaaqqqqmhqqqqqqqqqqqqqqqqqoiiiiiiiiiiiiiiiiiiiiiiiiiiiiiiiiiiiiiiiiiiiiiiiiiiiiihijhijhijhijhijhjhijhjhjhijhjhjhijhjhjhjhijhjhjhijhjhjhijhjhjhijhqqqqqqqqqqqqjiiiiiiiiiiiiiiiiiiiiiiiiiqqpkihhihgggddnnnnnnnnnnnnnnaaaaaaaaaaaaaaaadgijjjijkjjkkknnnddddddaaaaeeeeeeeeeeeeeeeeeeeeaaaaaaaaeiiiiiiiiiiiiiiiiiiiiiiiiiiiiiiiiiiiiiiiiiiiiiiiiiiiiiiijhjihjhjhjihjhjhjhjihjhjhjihjhaaaaaaaaaaeiiiiiiiiiiiiiiiiiiihjhjhjhjhjhjhjhjhjhjhjhjhjhjhjhjhjhjhjhjhjhjhjhjhjhjhjhjhjhjhjhjqqqqqqqqqqqqqqqqqqqqqqmiiiiiiiiiiiiiiiiiiiiiiiiiiiiiiiiiiiiiiiiiiiiiiiiiiiiiiiiiiiiiiiiiiihjhjhjhjhjhjhjhjhjhjhjhjhjhjhjhjhjhjhjhjhjhjhjhjhjhjihjhjhjhjhjhjhjhjhjh",
  "frost-14-iiiiiiiiiiiiiiiiiiiiiiiiiiiiiiiiiiiiiiiiiiiiiiiiiiiiiiiiiiaaaaaagiiiiiiiiiiiiiiiiiiiiiiiiiiiiiiiiiiiiiiihjihjhjhjhaaaaaaaaaaaaaaaabiiiiiiiiiiqqqqqqqaaaaaaaciiiiiiiiiiiiiiiiiiiiiijhjhjhjhjhjhjhjhjhjhjhjhjhjhijhjhjhjhjhjaaaaaaaaaeiiiiiiiiiiiiiiiiiiiiiiiiiiijihjhjhjihjhjhjihjhjhjihjhjihjhjhjihaaaaaahjihjhjhjhjaaaabiiiiiiiiiiiiiiiiiiiiiiiiiiiiqqddciiiiiiiiiiiiiiiidffffffffffffffffqqoiiiiiiiiiiiijhijhijhqqqqqqqqgffffffffffffqqqqqqqnmmmmmmmmmmqqqqqqqojihhhhggeccooooooooooooooeiiiiiiiiiiiiiiiiiiiiiiiiiiiiiiiiiiiiiiiiiiiiiiiiiiiiiiiiiaaaqqqjiiiiiiiiiiiiiiiiiiiiiiiiiiiiiiiiiiiiiiiiiiiiiiiiiiiiiiiiiiijhjhjhjhjhjhjhjhqqqqqqqqqqqaaaaaaaaaaaaaaaaaaaaaaaaaaqqqqqqqqqaaaaaaaaaaafiiiiiiiiiiiiiiiiiijhijhjhjhjhijhjhjhjhijhjhjhjhijhjhjhjhijhjhjhjhijhjhjhjhijhaaaaaaaaaaaagiiiiiiiiiiiiiiiiiiiiiiiiiiiiiiiiiiiiihjhjhjhijhjhjhijhjhjhijhjhjhijhjhjhijhjhjhijhjhjhijihijhjhjhijhjhjhijhjhjhjhijhjhjhijhjhjhijhjhjhijhjhjhijhjhjhijhjhjhijhjhjhijhjhjhijhjh",
  "moon-22-aaaiiiiiiiiiiiiiiiiiiiiiiiiiiiiiiiiiiiiiiiiiiiiiiiiiiiiiiiiiiiiiiiiiiiiiiiiiiiiiiiiiiiiiiiiiiihjhjhijhqqqqqqqqqqqqqqqqqqqqiiiiiiiiiiiiiiiiiiiiiiiiiiiiiiiiaaaqqqiiijhjhjhjhijhjhjhjhjhjhjhjhijihjhjhjihjhjihjhjhjhjhjhjaaacqqqqkiaaaabfffffffffffffffffqqqqqqqqqqqqqqqqjfffffffffffffffffffffffaaaaceeeeemmmmmmeeeeejjqqqqqqqqqqqqqqqqqqqqqqqqqdqqqqqiiiiiiiiiiiihjhaaaaaaaciiiiiiiiiiiiiiiiiiiiiiiiiiiiiiiiiiiiiiiiiiiiiiiiiiiiiiiiiiiiiiiiiiiiiiiiiiiiiiiiiiiiiiiiiiiiiiiijhjhjhjhjhjhjhjhjhijhjhqqqqqqqqqqqqqqqqqqqqqiiiiiiiiiiiiiiiiiiiiiiiiiiqqqqqqaaaaaafiiiiiiiiiiiiiiiiiiiiiiiijihjhjhjhjihjhjhjhjihjhjhjihjhjhjhjihjhjhjihjhjhjhjihjhjhjihjhjhijhjhjhijhjhijhjhjhjhjhjhjihjhjhjhjihjhjhjihjhjhjhaaaaaaaaaaaaaaaaaaaaaeiiiiiiiiiiiiiiiiiiiiiiiiiiiiiiiiiiiiiiiiiiiiiiiiiiiiiiiiiiiiiiiiiihjiihjihjhjhjhjhjhjhjhjhjhjhjhjhjhjhjhjihjhjhjhjhjaaaaaaaaaaaafiiiiiiiiiiiiiiiiiiiiiiiiiiiiiiiiiiiiiiiiiiiiiiiiiiiiiiiiiiiiiiiiiiiiiiiiiijhjhjhjihjhjihjhjihjaaaaaaaaaaaaaaaaaaagiiiiiiiiiiiiiiiiiiiiiiiiiiiiiiiiiiiiiiiiiiiiiiiiiiiiiiiiiiiiiiiiiiiiiiiiiiiiiiiiiiiiiiiiiiiiiiiiiiiiihjhjhjhjhjhjhjhjhjhjhjhaaaaaaaaaaaaaaaaaaagiiiiiiiiiiiiiiiiiiiiiiiiiiiiiiiiiiiiiiiiiiiiiiiiiiiiiiiiiiiiiiiiiiiiiiiiiiiiiiiiiiiiiiiiiiiiiiiiiiiiiiiiiiiiiijhjhjhijhjhjhijhjhijhjhjhijhjhjhijhjhjh",
]

// The escape from Conker Common. In its deal Dash copies, Domino runs straight, Fifi aims ahead and
// Biscuit cuts off.
pub fn sample() -> Run {
  share.decode(first[2]) else panic("an old link no longer opens")
}
