.scenery { display: block; width: 100%; }

.park-green { --lawn: #b5d98a; --verge: #86b566; --leaves: #3f8a4c; --tree: #4f9a55; --odd-tree: #6fae55; --flower: #fffdf2; --gravel: #ecdfb6; }
.park-blossom { --lawn: #c8e5ac; --verge: #9cc88b; --leaves: #55996a; --tree: #f0a9c0; --odd-tree: #f8cfda; --flower: #fde4ee; --gravel: #f3e5cf; }
.park-common { --lawn: #d6d48e; --verge: #b3ab62; --leaves: #b5602c; --tree: #d88a2e; --odd-tree: #b8492b; --flower: #e9a23b; --gravel: #efdfb9; }
.park-frost { --lawn: #dce9f1; --verge: #bdd2e0; --leaves: #457a72; --tree: #f6fafd; --odd-tree: #5d8d87; --flower: #ffffff; --gravel: #c3d3e0; }
.park-moon { --lawn: #93acc9; --verge: #35506b; --leaves: #25475c; --tree: #1f3852; --odd-tree: #2c4a68; --flower: #fff3a6; --gravel: #c3cbe0; }

.verge { fill: var(--verge); }
.lawn { fill: var(--lawn); }
.stripe { fill: white; opacity: 0.1; }
.gravel { fill: var(--gravel); }

.tufts, .flowers, .pebbles, .rails { fill: none; stroke-linecap: round; }
.tufts { stroke: var(--verge); stroke-width: 1.5; }
.flowers { stroke: var(--flower); stroke-width: 3.5; }
.pebbles { stroke: rgb(70 50 20 / 0.2); stroke-width: 3; }
.rails { stroke: #fbf4e2; stroke-width: 3; }
.posts { stroke-width: 8; stroke-dasharray: 0 40; }

.tree { --leaves: var(--tree); }
.tree.odd { --leaves: var(--odd-tree); }
.tree .flowers { display: none; }
.shade { fill: #10240f; opacity: 0.15; }
.leaves { fill: var(--leaves); }
.sunlit { fill: white; opacity: 0.13; }
