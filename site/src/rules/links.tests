// The codes from real links, one for each park in each edition of the rules. People keep their
// links, so never change these. A change to how anyone moves needs a new edition.
import ./run { Run }
import ./share

pub const first: List<Text> = [
  "green-0-aaaahiiiiiiiiiiiiiiiiihjhjhjhijhjhijhjhjhijhjhjhijhjhjhijhjhijhqqqqqqqqqqqqqqqqliiiiiiiiiiiiiiiiiiiiiiiiiiiiiiiiiiiiiiiiiiiiiiaaaaaaeiiiiiiiiaaaaaaaaaaaaaaaaaaaaaaabiiiiiiiiiiiiqqqqqqqaaaaaaagiiiiiiiiiiiiiiiiiiiiiiiiiiiiiiiiiiiiiiiiiiiiiiiiiiiiiiiiiiiiiiiiiiiiiiiiiiiiiiiiiiiiiiiiiiiiiihaaaaaaaaaaaaaaahiiiiiiiiiiiiiiiiiiiiiiiiiiiiiiiiiiiiiiiiiiiiiiiiiiiiiiihjhjhjhjhjhjhjhjhjhiaaaaafiiiiiiaaaaaaadddqliiiiiiiiiiiiiiiiiiiiiiiiiiiiiiiiiiiiiiiiiiiiiiiihjhjhjhijhjhjhjhijhjhjhijhjhjhiijhijhiijhijhiijhjhjhijhjhjhijhjhjhjhijhjhjhijhjhjhijhjhjhjhijhjhjhijhjh",
  "blossom-9-qqqqqpiiiiiiiiiiiiiiiiiiiiiiiiiiiiiiiiiiiiiiiiiiiiiiiiiiaaaaaaaaaaaagiiiiiiiiiiiiiiiiiiiiiiiiiiiiiiiiiiiiiiiiiiiiiiiiiiiiiiiiiiiiiiiiiihaaaaaaaaaaaaaabiiiiiiiiiiiiiiiiaaaaaaqqqqqqmiiiiiiiiiiiiiiiiiiiiiiiiiiiiiiiiiiiiiiiiiiiiiiiiiiiiiiiiiiiiiiiiiiiiiiiiiiiiiiiihjhjhjihjhjaaaaaaaaaaaaaiiiiiiiiiiiiiiiiiiiiiiiiiiiiiiiiiiiiiiiiaaaaqqqqmffffffffffffffffqqqqqqqqqqqqqqqqjfffhhhhgfffllqnmmmmmmmmmmmmqqqqnlmmqqqqqqqqqqqqqqqqqqqoiiiiiihjhjhijhjhaaaaaaaaaaaaabiiiiiiiiiiiiiiiiiiiiiiiiiiiiiiiiiiiiiiiiiiiiiiiiiiiiiiiiiiiiiiiiiiiiiiiiiiiiiiiiiiiiiiiiiiiiiiiiiihaaaaaaaaaaaaaaaaaagiiiiiiiiiiiiiiiiiiqqqjfhklllllllllffffffffaaaabeecdcccccccqmddaaaaaaaaaaaaaccccaaaaaaaaaaaaaaaaaaaafiiiiiiiiiiqqqqojihhhgfffffllllllqqpmmmmmmmmmmmmlllaaaaaaaaaaaaaaaaeeeeeeeeeeeeeeeemmmmqqqqqkiiiiiiiiiiiiiiiiiiiiiiiiiiiiiihjhjhjhjhijhjhjhjhjhij",
  "common-3-aaaaaahiiiiiiiiiiiiiiiiiiiiiiiiijhjhjhjhjhjhjhjhjhjhijhjhjqqqqqqqqqqqqqkiiiiiiiiiiiiiiiiiiiiiiiiiiiiiiiiiiiiiiiiiiiiiiiiiiiiiiiqqqqqqqaaaaaaaaaaaaaaqqqqmhqqqqqqqqqqqqqqqqqoiiiiiiiiiiiiiiiiiiiiiiiiiiiiiiiiiiiiiiiiiiiiiiiiiiiiihijhijhijhijhijhjhijhjhjhijhjhjhijhjhjhjhijhjhjhijhjhjhijhjhjhijhqqqqqqqqqqqqjiiiiiiiiiiiiiiiiiiiiiiiiiqqpkihhihgggddnnnnnnnnnnnnnnaaaaaaaaaaaaaaaadgijjjijkjjkkknnnddddddaaaaeeeeeeeeeeeeeeeeeeeeaaaaaaaaeiiiiiiiiiiiiiiiiiiiiiiiiiiiiiiiiiiiiiiiiiiiiiiiiiiiiiiijhjihjhjhjihjhjhjhjihjhjhjihjhaaaaaaaaaaeiiiiiiiiiiiiiiiiiiihjhjhjhjhjhjhjhjhjhjhjhjhjhjhjhjhjhjhjhjhjhjhjhjhjhjhjhjhjhjhjhjqqqqqqqqqqqqqqqqqqqqqqmiiiiiiiiiiiiiiiiiiiiiiiiiiiiiiiiiiiiiiiiiiiiiiiiiiiiiiiiiiiiiiiiiiihjhjhjhjhjhjhjhjhjhjhjhjhjhjhjhjhjhjhjhjhjhjhjhjhjhjihjhjhjhjhjhjhjhjhjh",
  "frost-14-iiiiiiiiiiiiiiiiiiiiiiiiiiiiiiiiiiiiiiiiiiiiiiiiiiiiiiiiiiaaaaaagiiiiiiiiiiiiiiiiiiiiiiiiiiiiiiiiiiiiiiihjihjhjhjhaaaaaaaaaaaaaaaabiiiiiiiiiiqqqqqqqaaaaaaaciiiiiiiiiiiiiiiiiiiiiijhjhjhjhjhjhjhjhjhjhjhjhjhjhijhjhjhjhjhjaaaaaaaaaeiiiiiiiiiiiiiiiiiiiiiiiiiiijihjhjhjihjhjhjihjhjhjihjhjihjhjhjihaaaaaahjihjhjhjhjaaaabiiiiiiiiiiiiiiiiiiiiiiiiiiiiqqddciiiiiiiiiiiiiiiidffffffffffffffffqqoiiiiiiiiiiiijhijhijhqqqqqqqqgffffffffffffqqqqqqqnmmmmmmmmmmqqqqqqqojihhhhggeccooooooooooooooeiiiiiiiiiiiiiiiiiiiiiiiiiiiiiiiiiiiiiiiiiiiiiiiiiiiiiiiiiaaaqqqjiiiiiiiiiiiiiiiiiiiiiiiiiiiiiiiiiiiiiiiiiiiiiiiiiiiiiiiiiiijhjhjhjhjhjhjhjhqqqqqqqqqqqaaaaaaaaaaaaaaaaaaaaaaaaaaqqqqqqqqqaaaaaaaaaaafiiiiiiiiiiiiiiiiiijhijhjhjhjhijhjhjhjhijhjhjhjhijhjhjhjhijhjhjhjhijhjhjhjhijhaaaaaaaaaaaagiiiiiiiiiiiiiiiiiiiiiiiiiiiiiiiiiiiiihjhjhjhijhjhjhijhjhjhijhjhjhijhjhjhijhjhjhijhjhjhijihijhjhjhijhjhjhijhjhjhjhijhjhjhijhjhjhijhjhjhijhjhjhijhjhjhijhjhjhijhjhjhijhjhjhijhjh",
  "moon-22-aaaiiiiiiiiiiiiiiiiiiiiiiiiiiiiiiiiiiiiiiiiiiiiiiiiiiiiiiiiiiiiiiiiiiiiiiiiiiiiiiiiiiiiiiiiiiihjhjhijhqqqqqqqqqqqqqqqqqqqqiiiiiiiiiiiiiiiiiiiiiiiiiiiiiiiiaaaqqqiiijhjhjhjhijhjhjhjhjhjhjhjhijihjhjhjihjhjihjhjhjhjhjhjaaacqqqqkiaaaabfffffffffffffffffqqqqqqqqqqqqqqqqjfffffffffffffffffffffffaaaaceeeeemmmmmmeeeeejjqqqqqqqqqqqqqqqqqqqqqqqqqdqqqqqiiiiiiiiiiiihjhaaaaaaaciiiiiiiiiiiiiiiiiiiiiiiiiiiiiiiiiiiiiiiiiiiiiiiiiiiiiiiiiiiiiiiiiiiiiiiiiiiiiiiiiiiiiiiiiiiiiiiijhjhjhjhjhjhjhjhjhijhjhqqqqqqqqqqqqqqqqqqqqqiiiiiiiiiiiiiiiiiiiiiiiiiiqqqqqqaaaaaafiiiiiiiiiiiiiiiiiiiiiiiijihjhjhjhjihjhjhjhjihjhjhjihjhjhjhjihjhjhjihjhjhjhjihjhjhjihjhjhijhjhjhijhjhijhjhjhjhjhjhjihjhjhjhjihjhjhjihjhjhjhaaaaaaaaaaaaaaaaaaaaaeiiiiiiiiiiiiiiiiiiiiiiiiiiiiiiiiiiiiiiiiiiiiiiiiiiiiiiiiiiiiiiiiiihjiihjihjhjhjhjhjhjhjhjhjhjhjhjhjhjhjhjihjhjhjhjhjaaaaaaaaaaaafiiiiiiiiiiiiiiiiiiiiiiiiiiiiiiiiiiiiiiiiiiiiiiiiiiiiiiiiiiiiiiiiiiiiiiiiiijhjhjhjihjhjihjhjihjaaaaaaaaaaaaaaaaaaagiiiiiiiiiiiiiiiiiiiiiiiiiiiiiiiiiiiiiiiiiiiiiiiiiiiiiiiiiiiiiiiiiiiiiiiiiiiiiiiiiiiiiiiiiiiiiiiiiiiiihjhjhjhjhjhjhjhjhjhjhjhaaaaaaaaaaaaaaaaaaagiiiiiiiiiiiiiiiiiiiiiiiiiiiiiiiiiiiiiiiiiiiiiiiiiiiiiiiiiiiiiiiiiiiiiiiiiiiiiiiiiiiiiiiiiiiiiiiiiiiiiiiiiiiiiijhjhjhijhjhjhijhjhijhjhjhijhjhjhijhjhjh",
]

pub const second: List<Text> = [
  "2-green-1-aaaahiiiiiiiiiiiiiiiiihjhjhjhijhjhijhjhjhijhjhjhijhjhjhijhjhijhqqqqqqqqqqqqqqqqliiiiiiiiiiiiiiiiiiiiiiiiiiiiiiiiiiiiiiiiiiiiiiaaaaaaeiiiiiiqqqaqqqqqqqqqqqqqqqqqqqqpiiiiiiiiijhjhjhjhqqqqnefmmmmmmmmmmmmmmmmmmmmmmaaaaaaaaaaaaaaammkfaaadiiiiiiiiiiiiiiiiiiiiiiiiiiiiiiiiiiiiiiiiiiiiiiiiiiiiiiiiiiiiiiiiiiiiiihjhjhaaaaaaaaaaaaaaiiiiiiiiiiiiiiiiiaaaiqqqjiiiiiiiiiiiiiiiiiiiiiiiiiiiiiiihjihjhjhjihjhjhjihjhjaaaaabiiiiijhjhjhjaaaaaaabiiiiiiiiiiiiiiiiiiiiiiiiiiiiiiiiiiiiiiiiiiiiiiiiiiiiiiiiiiiiiiiiiiiiiiiiiiiiiiiiiiiiiiiiiiijhjihjhjhijhjhjhijhjhijhjhjhijhjhjhijhjhjhijhjhjhijhjhijhjhj",
  "2-blossom-8-qqqqqpiiiiiiiiiiiiiiiiiiiiiiiiiiiiiiiiiiiiiiiiiiiiiiiiiiaaaaaaaaaaaagiiiiiiiiiiiiiiiiiiiiiiiiiiiiiiiiiiiiiiiiiiiiiiiiiiiiiiiiiiiiiiiiiihaaaaaaaaaaaaaabiiiiiiiiiiiiiiiiqqqmaaadiiiiiiiiiiiiiiiiiiiiiiiiiiiiiiiiiiiiiiiiiiiiiiiiiiiiiiiiiiiiiiiiiiiiiiijhjhjhjihjhjhjhjihjhjhjihjaaaaaaaaaaaafiiiiiiiiiiiiiiiiiiiiiiiiiiiiiiiiiiiiiiiiaaaaqqqqmiiiiiiiiiiiiiiiiiiiiiiihjaaaaaaaaaaaaaaaaaahoiihihhghhggijkmddqccccccccccccccccccqqqqaadlqqqqqqqqqqqqqqqiiiiiiiiiiiiiiiiiiiiiiiiiiiiiiiiiiiiiiiiiiiiiiiiiihjhjhjhaaaaaaaaaaaaaaaaaaaaafiiiiiiiiiiiiiiiiiiiiiiiiiiiiiiiiiiiiiiiiiiiiiiiiiiiiiiiiihjhjhijhjhjhijhjhjhjhjhjhjhjhjhijhjhijhjhjhijhjhjhijhjhijhjhjhijhjhijhjhjhijhjhijhjhjhijhjhjhijhjh",
  "2-common-15-aaaaaahiiiiiiiiiiiiiiiiiiiiiiiiijhjhjhjhjhjhjhjhjhjhijhjhjqqqqqqqqqqqqqkiiiiiiiiiiiiiiiiiiiiiiiiiiiiiiiiiiiiiiiiiiiiiiiiiiiiiiiqqqqqqqaaaaaaaaaaaaaaqqqqmhqqqqqqqqqqqqqqqqqoiiiiiiiiiiiiiiiiiiiiiiiiiiiiiiiiiiiiiiiiiiiiiiiiiiiiihijhijhijhijhijhjhijhjhjhijhjhjhijhjhjhjhijhjhjhijhjhjhijhjhjhijhqqqqqqqqqqqqjiiiiiiiiiiiiiiiiiiiiiiiiiiiqqkaafiiiiiiaaaaaaaaaaaacffffffffqqqoeeeeeeeeeeeeeeeeeeeeaaaaaaaaaaaaaaaaaaaafiiiiiiiiiiiiiiiiiiiiiiiiiiiiiiiijhjhjhjhjhjhjhjhqqqqqqqqqqqqqqpiiiiiiiiiiiiiiiiiijhijhjhjhjhijhjhjhjhijhjhjhijhjhjhjhijhjhjhijhjhjhjhijhjhjhijhjaaaaaaaaaaaaagiiiiiiiiiiiiiiiiiiiiiiiiiiiiiiiiiiiiiiiiiiiiiiiiiiihjhjhjhjhjhjhjhjhjhjhjhjhjhjhjqqqqqqqqqqqqqqqqqqqqqqoiiiiiiiiiiiiiiiiiiiiiiiiiiiiiiiiiiiiiiiidlllllllllllllllllllllllaaaaaaaaafiiiiiiiiiiiiiiiiiiiiiiiiiiiiiiiiiiiiiiiiiiiiiiaagnnnnnnnnnnnnnnnnnnnnnnaaaaaaaaaaaaaafhgaaaaaaaaaaaaaaaaqqqqqqqqqqq",
  "2-frost-20-iiiiiiiiiiiiiiiiiiiiiiiiiiiiiiiiiiiiiiiiiiiiiiiiiiiiiiiiiiaaaaaagiiiiiiiiiiiiiiiiiiiiiiiiiiiiiiiiiiiiiiihjihjhjhjhaaaaaaaaaaaaaaaabiiiiiiiiiiiiiiiqqqaaahiiiiiiiiiiiiiiiiiiiiiiiiiiiiiiiiiihjhjhjhjhjhijhjhjhjhjhjhjhjhaaaaaaaaaciiiiiiiiiiiiiiiiiiihjhjhjihjhjhjihjhjhjihjhjhjihjhjihjhjhjihjhjaaaaaahiiiiiiiiiiaaaaaaqjiiiiiiiiiiijhjihjhjhjhjihjhjhjihjhjhjhjihjhjhjhjihjhjhjhjihjhjhjhjihjhaaaaaaeiiiiijhjhaaaaaaaaaaaaagiiiiiiiiiiiiiiiaahhjjijjkkknoccccccccccccccccccccccccccccccccccccccaaaaaaaaaaaaaaaaaiiiiiiiiiiiiiiiiiiiiiiiincccccccejocccccccccqqqqqqqqqqqqqqqqqqmblllllafnnnnnnnnnnnnnnnnnnaaaaaaaaaaaaaaaaaaaadiiiiiiiijihjhjihjhjqqqgfeeeeeeeeeaaaaaacccccccccccccccccccccccaaaaaaaqccccccaaaaaaaagiiiiiiiiiiiiiiiiiiiiiiiiiiiiiiiiijhjhjhjihjaaaaaaaaaaaaaaeiiiiiiiiiiiiiiiiiiiiiiiiiiiiiiiiiiiiiiiiiiiiiiiiiiiiiiiiiiijhjhjhjhjhijhjhjhjhjhjhjaaaaaaaaaaaagiiiiiiiiiiiiiiiiiiiiiiiiiiiiiihjhjhjhijhjhjhijhjhjhijhjhjhijhjhjhijhjhjhijhjhjhijhjhjhijhjhjhjhijhjhjhijhjhijhjhijhjhjhijhjhjhijhjhjhijhjhjhijhjhjhijhjhjhijhjhjhijhjhjhijhjhj",
  "2-moon-1-aaaiiiiiiiiiiiiiiiiiiiiiiiiiiiiiiiiiiiiiiiiiiiiiiiiiiiiiiiiiiiiiiiiiiiiiiiiiiiiiiiiiiiiiiiiiiihjhjhijhqqqqqqqqqqqqqqqqqqqqiiiiiiiiiiiiiiiiiiiiiiqqfaciiiiiiiiiiiqqmkjjjjjffffflllllllllllaaaaaaafiijhjhjhjhjhjhjhjiaaaalllllllllffaaaceeeeeeeeeeeeeqqqqqqqqqqqqqqqeeeqqqqqqqqqqqqqqqqaaaaaaqqqqqqqqqliiiiaaaaaaaaaaaaaqqqqqoiiiiiiiiiiiiiiiiihjhjhjhjhjhjhjhjhjhjhjhjhjhjhjhjhjhijhjhjhjhjhjhjhjhjhjhjhjhjhjhjhjhjhijhjhjhjhjhjhqqqqqqqqqqqqqqqqqqqqniiiiiiiiiiiiiiiiiqqqqqqqqqqqqqqqqqqqqqaaaaaaaaaaaaaaaaaaaaaafiiiiiiiiiiiiiiiiiiiiiiiiiiiiiiiqqqqqqqqqqqqqqqqqqqqqqqqqqqqqqqqqqqqqqqqqqqqqiiiijhjhjhjhjhjihjhjhjhjhjhjhjhjihjhjhjhjhjhjhjhjihjhjhjhjhjhjhjhjihjhjhjihqqqqqqqqqqqqqqqqqqqqqqqqqqqqqqqqqqqqqqqqqqqqqijhjhjhjhjhjihjhjhjhjhjhjhjhjihjhjhjhjaaaaaaaaaaaaaaaaaaaaeiiiiiiiiiiiiiiiiiiiiiiiiiiiiiiiiiiiiiiiiiiiiiiiiiiiiiiiiiiiaaaaabmmmmmmmmmmmmmmmgiiiiiiiiiiiihjhjhjhijhjhjhjhjhijaaaaaaaaaaaaaciihjihjhjihjhjhjihjhjhjihjhjhjihjhjihjhjhjihjhjhjihjhjhjihjhjhjihjhjihjhjhjihjhjhjihjhjhjihjhjaaaaaaaaaaaaaaaaaaahiiiiiiiiiiiiiiiiiiiiiiiiiiiiiiiiiiiiiiiiiiiiiiiiiiiiiiiiiiiiiiiiiiiiiiiiiiiiiiiiiiiiiiiiiiiiiiiiiiiiiihjhjhjhjhjhjhjhjhjhjhjaaaaaaaaaaaaaaaaaaafiiiiiiiiiiiiiiiiiiiiiiiiiiiiiiiiiiiiiiiiiiqfeeeemmmmmmmmmmmmnoooooooooooooccccconnnnnnnnnnnnnnnnnnnnnnnnnnnnqqqqqqqqqqaajnnnnnnnnnnnnnnnnnnnnnnaaaaaaaahiiiiiiiiiiiiiiiiiiiiiiihjhjhijhjhijhaaaaaaaaaqqqqqqqqqqoiiiiiiiiiiiiiiiiiiiiiiiiihijhjhijhjhijh",
]

// This is `players.outfoxing_fifi`.
pub const with_call = "2-green-0-aaaaadiiiiiiiiiiiiiiiiiiiiiiiiiiiiiiiiiiqqqqqniiiiiiiiiiaaaaadiiiiiiiiiiqqqqqqqqqqqqqqqqpiiiiiiiiiiiiiiiiiiiiiiiiiiiiiiiiiiiiiiiiiiiiiiiiiiiiiiiaaaaadiiaaaaaaaaqqqqqqqqqqqqqqqqqqqqqqqqpiiiiiiiqqqqqqqqaafiiiiiiiiiiiiiiiiiiiiiiiiiiiiiiiiiiiiiiiiiiiiiiiiiiiiiiiiiiiiiiiiiiiiiiiiiiiiiiiiiiiiiiiiiiiiiaaaaadiiiiiiiiiiaaaaaaaaaaaaaaaaqqqqoiiiiiiiiiiiiiiiiiiiiiiiiiiiaaaaadiiqqqqqniiiiiiiiiiaaaaaaaaqqqqqqqqaaaaaaaaqqqqqqqqqqqqqqqqqqqkiiiiqqqqqnii3qqqqqqqqqqqqqqqqpiiiiiiiqqqqqqqqaaaaaaaaiiiiiiiiiiiiiiiiiiiiiiiiiiiiiiiiiiiiiiiiqqqqqqqqaafiiiiiqqqqqqqqaaaaaaaaaaaaaaaaaaagiiiiiiiiiiiiiiiiiiiiiiiiiiiiiiiiiiiiiiiiiiiiiiiiiiiiqqqqqqqqaaaaaaaaiiiiiiiiqqqqqniiaaaaadi"

// The first escape from Conker Common.
pub fn sample() -> Run {
  share.decode(first[2]) else panic("an old link no longer opens")
}

// An escape from Puppy Green in the first deal, and one from the park with the longest name.
pub const green = "2-green-0-aaaaiiiiiiahiiiiijiiqjiiiiiiiimihiiiiiihhiiiihiiiigiiihiiihiajjqqqqqqqqqqqqqqqqqliiiiiiihjaiiiiiijiipiiiiiiiiiqhiiiihiiiabjijijiaaaaaafjijijqoqqqqqqqqqqqqqqqqqqqqkiiiiiiiqniiiiaaaaaqqqqqiiiiagiiiiiiiinijiiiiiiiniiihiiiiiciiiijiiiijiiiiiiiiiniiiiiiiihiiiiiihiiigiihiiiiiijhaaaaaaaaaaaaaaaaaaiiiijiiiiiqkiihiiiiihiiiiiiiiiahiiiiiiiiiiiiiijiiiniiiihiiiioiihiihiihaaaaaahiiifjijiijjijaaaaaaaaeijiiiiiiiiiqkiiiiiiiidiiiiiiiiiiiiiiiiiiikiiiiiiiiibiiiiiiiiioiiiiiiiiiiiiiiiiiiiniiiiiiiiiaiiiiiiiiigiiiiiijiihiiiiijiiiiiijiiiijiqmihihihihdihiihii"
pub const moon = "2-moon-22-aaaiiiiiiifiiiiiiiiikiiiiiiiiigiiiiiiiiiliiiiiiiiigiiiijiiiihiiiiiijiigiiijiiiijmiiiiiijiicijjijjjjjqpqqqqqqqqqqqqqqqqnieiijiiiiiimiiiiiiiiigiiiiijiiioaadqqoiiioihiiiiiiiagiiiiiiiimiiiiiiiiiliiiiiiiiieiiiiiiiiioiiiiihiiifiiiihiiihkaagggqqqqqqqqqqqqqqoiiiiiiiiiqiiiiiiiiifiiiiiiiqqqqaaaeiiiiagiiiiiiii2qkiiiiiihiiiiiiihiiiahiiiiiiijjiiiiiiijihiijiiijijqqqqqqqqqqqqqqqqqqqqniiiiiiiiiliiiiiiiiiciiiiiiiiiiiiiiiiiiieiiiiiiiiiqliiiiiiiiahiiiijiiiiiiiiiiiiimiihiiiiiibiiiijiiiigiiiiiijiiqliiihiiiijiiiiiiiiighiiiiiiiiaeiijiiijiqniiihiiiibiiijiiiiifjijjaaaaaaaaaaaaaaaaaaaabiiiibiiiiijihjejiiiiiiiiqiiihiiiiidiiiiiiiiigiiiiiiiiiohiiiiiiiiniiihiiiiiaeiiiiiiiimiiiiiiiiiqihiihiihiahiiiijiiidjjjjkaaaaaaaaaaaaciqkiiiiiiiihiiiiiiiiidiiiiiiiiijijiiiiiiihiiiiiiiiigijiiiiiiiniiiiiiiiidiijiijiijqlhiihihhiadaaaaaaaaaaaaaaaaadaeiiiiiiijqohiiiiiiiaaiiijiiiimiiiiiiiiihjiiiiiiiiqkiiiiiihieiiiiiiiiihiiiiiiiiiciiiijiiiiqniiihiiihjiihiihiihdhiiiihiiiafjjkaaaaaaaaaaaaaaaaaaiiiiiiiciiiiiiiiiqmiiiiiiiihiiiihiiiiaiiiiiiiiihiiiiiiiiieiiiiiiiiiqliiiiiiiimiihiiiiiiafiiiiiiiiliiiiiiiiiniiiiihiiibiiiiiiiiilihjhjhijhiiiiiiiiiimi"

// The right answers for Dash, Domino, Fifi and Biscuit in those three escapes. No dog has the same
// habit in `green` as in `moon`.
pub const sample_habits: List<Text> = ["Copies", "Runs straight", "Aims ahead", "Cuts off"]
pub const green_habits: List<Text> = ["Runs straight", "Aims ahead", "Cuts off", "Copies"]
pub const moon_habits: List<Text> = ["Cuts off", "Copies", "Aims ahead", "Runs straight"]
