path { fill: none; }

.floor { fill: url(#lamplight); stroke: #6d3a2c; stroke-width: 8; stroke-linejoin: round; }
.apron { fill: #6a5c4e; }
.wall { stroke: #3d211b; stroke-width: 23; }
.mortar { stroke: #8a4632; stroke-width: 8.5; stroke-dasharray: 22 2; }
.doorway { fill: #332c29; }
.beam { stroke: rgb(0 0 0 / 0.16); stroke-width: 3; }
.lantern { fill: #ffe2a3; stroke: #2a221d; stroke-width: 3; }

.ballast { stroke: rgb(10 8 6 / 0.3); stroke-width: 54; }
.sleepers { stroke: #41342a; stroke-width: 42; stroke-dasharray: 8 10; }
.rails { stroke: #85817a; stroke-width: 3; }

.tree { fill: #1d3a2c; }
.crown { fill: #254936; }
.bunker { fill: #1a1715; stroke: #55402e; stroke-width: 6; }
.coal { fill: #2b2b30; stroke: #111; stroke-width: 2; }
.tank { fill: #5a3428; stroke: #2a1a15; stroke-width: 3; }
.water { fill: #24495a; stroke: #17303c; stroke-width: 4; }

.pit { fill: #1b1917; stroke: #988772; stroke-width: 5; }
.race { fill: #23201d; stroke: #66615a; stroke-width: 3; }
.teeth { fill: none; stroke: #38332d; stroke-width: 8; stroke-dasharray: 5 7.36; }
.deck { fill: #6b543b; stroke: var(--ink); stroke-width: 2; }
.cabin { fill: #8a4632; stroke: var(--ink); stroke-width: 2; }
.girders { stroke: #b98f3e; stroke-width: 8; stroke-linecap: round; }
.rivets { stroke: #5c4417; stroke-width: 3.5; stroke-linecap: round; stroke-dasharray: 0 22; }
.pivot { fill: var(--brass); stroke: var(--ink); stroke-width: 2; }
