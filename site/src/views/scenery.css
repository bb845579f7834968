path { stroke-linecap: round; stroke-linejoin: round }

.grass { fill: #c5d99a }
.mown { fill: #bfd492 }
.tuft { fill: none; stroke: #9fb973; stroke-width: 1.5 }
.daisy { fill: #fffdf0 }

.shore { fill: #e6dfae; stroke: #e6dfae; stroke-width: 54 }
.shallows { fill: #a9d8dd; stroke: #a9d8dd; stroke-width: 44 }
.water { fill: #86c3d4; stroke: #86c3d4; stroke-width: 32 }
.ripple { fill: none; stroke: #d4eff1; stroke-width: 1.6 }

.verge { fill: #cdb584; stroke: #cdb584; stroke-width: 25 }
.lanes { fill: #f5e8c6; stroke: #f5e8c6; stroke-width: 21 }
.doorsteps { fill: none; stroke: #f5e8c6; stroke-width: 7 }

.rails, .deck, .planks { fill: none; stroke-linecap: butt }
.rails { stroke: #6f4a2b; stroke-width: 28 }
.deck { stroke: #d3a368; stroke-width: 22 }
.planks { stroke: #a97a47; stroke-width: 22; stroke-dasharray: 1.2 4.8 }

.shadow { fill: #2c401a; opacity: 0.16 }
.rock { fill: #928e86 }
.rock.lit { fill: #b5b1a6 }
.rock.pebble { fill: #a5a197 }
.trunk { fill: #7b5635 }
.leaves { fill: #5f9450; stroke: #5f9450; stroke-width: 2 }
.tree-0 .leaves { fill: #3f7750; stroke: #3f7750 }
.tree-1 .leaves { fill: #77a24e; stroke: #77a24e }
.sunlit { fill: #fffbd0; opacity: 0.16 }
