{"games":[{"valley":"crag","town":{"land":{"tiles":["rocks","rocks","rocks","woods","woods","cottage","grass","woods","cottage","cottage","cottage","cottage","woods","woods","rocks","rocks","rocks","rocks","rocks","rocks","woods","grass","cottage","lane","cottage","cottage","lane","lane","lane","lane","lane","cottage","woods","rocks","rocks","rocks","rocks","woods","cottage","cottage","cottage","lane","rocks","rocks","cottage","lane","woods","cottage","lane","cottage","grass","cottage","woods","rocks","woods","cottage","lane","lane","lane","lane","rocks","rocks","rocks","lane","cottage","lane","cottage","rocks","rocks","lane","cottage","grass","grass","cottage","lane","woods","cottage","lane","lane","rocks","storefront","lane","storefront","storefront","cottage","rocks","rocks","lane","cottage","grass","water","water","cottage","grass","cottage","rocks","lane","lane","lane","lane","lane","lane","lane","lane","lane","lane","cottage","woods","grass","water","water","cottage","lane","rocks","rocks","lane","storefront","storefront","lane","storefront","storefront","rocks","cottage","lane","cottage","grass","grass","grass","water","water","lane","lane","lane","lane","cottage","cottage","lane","cottage","cottage","rocks","rocks","lane","cottage","woods","woods","grass","cottage","water","water","bridge","cottage","rocks","rocks","cottage","lane","lane","lane","cottage","rocks","lane","storefront","rocks","woods","cottage","lane","lane","lane","bridge","cottage","grass","rocks","rocks","lane","cottage","woods","grass","grass","cottage","rocks","rocks","woods","woods","cottage","cottage","cottage","water","water","cottage","lane","lane","lane","lane","cottage","woods","grass","rocks","rocks","rocks","woods","woods","woods","grass","grass","grass","water","grass","cottage","woods","cottage","cottage","woods","woods","rocks","rocks","rocks","rocks"]},"shops":[[160,{"trade":"baker","price":8,"opened_on":3,"missed_on":[],"color":0}],[120,{"trade":"barber","price":6,"opened_on":11,"missed_on":[],"color":1}],[119,{"trade":"florist","price":9,"opened_on":19,"missed_on":[],"color":3}],[83,{"trade":"books","price":7,"opened_on":27,"missed_on":[],"color":4}],[82,{"trade":"lutes","price":10,"opened_on":35,"missed_on":[],"color":5}],[117,{"trade":"telescopes","price":14,"opened_on":43,"missed_on":[],"color":7}],[80,{"trade":"clocks","price":12,"opened_on":51,"missed_on":[],"color":6}],[116,{"trade":"stickers","price":6,"opened_on":59,"missed_on":[],"color":2}]],"day":66},"progress":{"streaks":[["baker",7],["barber",7],["stickers",7],["florist",7],["books",7],["lutes",7],["clocks",7],["telescopes",7]],"earned":["baker","barber","florist","books","lutes","telescopes","clocks","stickers"],"chartered_on":66},"prices":{"lines":[{"shop":{"trade":"baker","price":8,"opened_on":3,"missed_on":[],"color":0},"points":[{"day":37,"price":8},{"day":38,"price":8},{"day":39,"price":8},{"day":40,"price":8},{"day":41,"price":8},{"day":42,"price":8},{"day":43,"price":8},{"day":44,"price":8},{"day":45,"price":8},{"day":46,"price":8},{"day":47,"price":8},{"day":48,"price":8},{"day":49,"price":8},{"day":50,"price":8},{"day":51,"price":8},{"day":52,"price":8},{"day":53,"price":8},{"day":54,"price":8},{"day":55,"price":8},{"day":56,"price":8},{"day":57,"price":8},{"day":58,"price":8},{"day":59,"price":8},{"day":60,"price":8},{"day":61,"price":8},{"day":62,"price":8},{"day":63,"price":8},{"day":64,"price":8},{"day":65,"price":8},{"day":66,"price":8}]},{"shop":{"trade":"barber","price":8,"opened_on":11,"missed_on":[],"color":1},"points":[{"day":37,"price":6},{"day":38,"price":6},{"day":39,"price":6},{"day":40,"price":6},{"day":41,"price":6},{"day":42,"price":6},{"day":43,"price":6},{"day":44,"price":6},{"day":45,"price":6},{"day":46,"price":6},{"day":47,"price":6},{"day":48,"price":6},{"day":49,"price":6},{"day":50,"price":6},{"day":51,"price":6},{"day":52,"price":6},{"day":53,"price":6},{"day":54,"price":6},{"day":55,"price":6},{"day":56,"price":6},{"day":57,"price":6},{"day":58,"price":6},{"day":59,"price":6},{"day":60,"price":6},{"day":61,"price":6},{"day":62,"price":6},{"day":63,"price":6},{"day":64,"price":6},{"day":65,"price":6},{"day":66,"price":6}]},{"shop":{"trade":"florist","price":10,"opened_on":19,"missed_on":[],"color":3},"points":[{"day":37,"price":9},{"day":38,"price":9},{"day":39,"price":9},{"day":40,"price":9},{"day":41,"price":9},{"day":42,"price":9},{"day":43,"price":9},{"day":44,"price":9},{"day":45,"price":9},{"day":46,"price":9},{"day":47,"price":9},{"day":48,"price":9},{"day":49,"price":9},{"day":50,"price":9},{"day":51,"price":9},{"day":52,"price":9},{"day":53,"price":9},{"day":54,"price":9},{"day":55,"price":9},{"day":56,"price":9},{"day":57,"price":9},{"day":58,"price":9},{"day":59,"price":9},{"day":60,"price":9},{"day":61,"price":9},{"day":62,"price":9},{"day":63,"price":9},{"day":64,"price":9},{"day":65,"price":9},{"day":66,"price":9}]},{"shop":{"trade":"books","price":10,"opened_on":27,"missed_on":[],"color":4},"points":[{"day":37,"price":10},{"day":38,"price":10},{"day":39,"price":10},{"day":40,"price":10},{"day":41,"price":10},{"day":42,"price":10},{"day":43,"price":9},{"day":44,"price":8},{"day":45,"price":7},{"day":46,"price":7},{"day":47,"price":7},{"day":48,"price":7},{"day":49,"price":7},{"day":50,"price":7},{"day":51,"price":7},{"day":52,"price":7},{"day":53,"price":7},{"day":54,"price":7},{"day":55,"price":7},{"day":56,"price":7},{"day":57,"price":7},{"day":58,"price":7},{"day":59,"price":7},{"day":60,"price":7},{"day":61,"price":7},{"day":62,"price":7},{"day":63,"price":7},{"day":64,"price":7},{"day":65,"price":7},{"day":66,"price":7}]},{"shop":{"trade":"lutes","price":12,"opened_on":35,"missed_on":[],"color":5},"points":[{"day":37,"price":12},{"day":38,"price":12},{"day":39,"price":12},{"day":40,"price":12},{"day":41,"price":12},{"day":42,"price":12},{"day":43,"price":11},{"day":44,"price":10},{"day":45,"price":10},{"day":46,"price":10},{"day":47,"price":10},{"day":48,"price":10},{"day":49,"price":10},{"day":50,"price":10},{"day":51,"price":10},{"day":52,"price":10},{"day":53,"price":10},{"day":54,"price":10},{"day":55,"price":10},{"day":56,"price":10},{"day":57,"price":10},{"day":58,"price":10},{"day":59,"price":10},{"day":60,"price":10},{"day":61,"price":10},{"day":62,"price":10},{"day":63,"price":10},{"day":64,"price":10},{"day":65,"price":10},{"day":66,"price":10}]},{"shop":{"trade":"telescopes","price":15,"opened_on":43,"missed_on":[],"color":7},"points":[{"day":43,"price":15},{"day":44,"price":15},{"day":45,"price":15},{"day":46,"price":15},{"day":47,"price":15},{"day":48,"price":15},{"day":49,"price":15},{"day":50,"price":15},{"day":51,"price":14},{"day":52,"price":14},{"day":53,"price":14},{"day":54,"price":14},{"day":55,"price":14},{"day":56,"price":14},{"day":57,"price":14},{"day":58,"price":14},{"day":59,"price":14},{"day":60,"price":14},{"day":61,"price":14},{"day":62,"price":14},{"day":63,"price":14},{"day":64,"price":14},{"day":65,"price":14},{"day":66,"price":14}]},{"shop":{"trade":"clocks","price":12,"opened_on":51,"missed_on":[],"color":6},"points":[{"day":51,"price":12},{"day":52,"price":12},{"day":53,"price":12},{"day":54,"price":12},{"day":55,"price":12},{"day":56,"price":12},{"day":57,"price":12},{"day":58,"price":12},{"day":59,"price":12},{"day":60,"price":12},{"day":61,"price":12},{"day":62,"price":12},{"day":63,"price":12},{"day":64,"price":12},{"day":65,"price":12},{"day":66,"price":12}]},{"shop":{"trade":"stickers","price":6,"opened_on":59,"missed_on":[],"color":2},"points":[{"day":59,"price":6},{"day":60,"price":6},{"day":61,"price":6},{"day":62,"price":6},{"day":63,"price":6},{"day":64,"price":6},{"day":65,"price":6},{"day":66,"price":6}]}]},"gazette":{"stories":[{"number":19,"day":66,"topic":"sustained","trade":"stickers","text":"The town sustains a sticker seller! 12 settlers arrive."},{"number":18,"day":59,"topic":"opened","trade":"stickers","text":"Ines sets up as a sticker seller, asking 6 coins."},{"number":17,"day":58,"topic":"sustained","trade":"clocks","text":"The town sustains a clockmaker! 9 settlers arrive."},{"number":16,"day":52,"topic":"sustained","trade":"books","text":"The town sustains a bookseller!"},{"number":15,"day":51,"topic":"opened","trade":"clocks","text":"Nell sets up as a clockmaker, asking 12 coins."},{"number":14,"day":50,"topic":"sustained","trade":"telescopes","text":"The town sustains a telescope maker! 8 settlers arrive."},{"number":13,"day":45,"topic":"faltered","trade":"books","text":"No bookseller covered the rent, so the week starts again."},{"number":12,"day":43,"topic":"opened","trade":"telescopes","text":"Faye sets up as a telescope maker, asking 15 coins."},{"number":11,"day":42,"topic":"sustained","trade":"lutes","text":"The town sustains a lute maker! 8 settlers arrive."},{"number":10,"day":35,"topic":"opened","trade":"lutes","text":"Finn sets up as a lute maker, asking 12 coins."},{"number":9,"day":34,"topic":"sustained","trade":"books","text":"The town sustains a bookseller! 7 settlers arrive."},{"number":8,"day":27,"topic":"opened","trade":"books","text":"Ulla sets up as a bookseller, asking 10 coins."},{"number":7,"day":26,"topic":"sustained","trade":"florist","text":"The town sustains a florist! 6 settlers arrive."},{"number":6,"day":19,"topic":"opened","trade":"florist","text":"Jun sets up as a florist, asking 10 coins."},{"number":5,"day":18,"topic":"sustained","trade":"barber","text":"The town sustains a barber! 6 settlers arrive."},{"number":4,"day":11,"topic":"opened","trade":"barber","text":"Ivo sets up as a barber, asking 8 coins."},{"number":3,"day":10,"topic":"sustained","trade":"baker","text":"The town sustains a baker! 2 settlers arrive."},{"number":2,"day":3,"topic":"opened","trade":"baker","text":"Yara sets up as a baker, asking 8 coins."},{"number":1,"day":1,"topic":"opened","trade":"baker","text":"Pim sets up as a baker, asking 12 coins."}]}},{"valley":"banks","town":{"land":{"tiles":["woods","woods","woods","grass","woods","grass","grass","grass","water","grass","grass","grass","grass","woods","grass","grass","woods","woods","woods","woods","grass","grass","grass","grass","grass","grass","water","water","grass","grass","grass","grass","woods","grass","grass","woods","woods","grass","grass","woods","grass","grass","grass","grass","grass","water","grass","grass","grass","grass","grass","grass","grass","grass","grass","grass","grass","grass","grass","grass","woods","grass","grass","water","grass","grass","grass","grass","grass","woods","grass","grass","grass","grass","rocks","grass","grass","grass","grass","grass","grass","water","grass","grass","grass","grass","grass","grass","grass","grass","grass","grass","rocks","rocks","grass","cottage","cottage","cottage","storefront","water","storefront","grass","cottage","cottage","grass","grass","grass","grass","grass","grass","grass","grass","cottage","lane","lane","lane","lane","bridge","lane","lane","lane","lane","lane","grass","rocks","grass","grass","grass","grass","grass","grass","cottage","cottage","grass","cottage","water","grass","grass","cottage","grass","cottage","grass","rocks","rocks","woods","grass","grass","woods","grass","grass","grass","grass","water","water","grass","grass","grass","woods","grass","grass","grass","grass","woods","grass","grass","grass","grass","grass","grass","grass","water","grass","grass","woods","grass","grass","grass","woods","grass","grass","woods","woods","grass","grass","woods","grass","grass","water","water","grass","grass","grass","grass","grass","woods","woods","woods","grass","woods","woods","woods","grass","grass","grass","grass","water","grass","grass","grass","grass","woods","grass","woods","woods","woods","woods"]},"shops":[[100,{"trade":"baker","price":8,"opened_on":2,"missed_on":[],"color":3}],[98,{"trade":"barber","price":9,"opened_on":10,"missed_on":[],"color":1}]],"day":22},"progress":{"streaks":[["baker",7],["barber",7],["stickers",0],["florist",0],["books",0],["lutes",0],["clocks",0],["telescopes",0]],"earned":["baker","barber"]},"prices":{"lines":[{"shop":{"trade":"baker","price":10,"opened_on":1,"missed_on":[],"color":0},"points":[{"day":1,"price":10},{"day":2,"price":10},{"day":3,"price":9},{"day":4,"price":10},{"day":5,"price":9},{"day":6,"price":8},{"day":7,"price":7},{"day":8,"price":6}]},{"shop":{"trade":"baker","price":9,"opened_on":2,"missed_on":[],"color":3},"points":[{"day":2,"price":9},{"day":3,"price":8},{"day":4,"price":7},{"day":5,"price":6},{"day":6,"price":5},{"day":7,"price":4},{"day":8,"price":3},{"day":9,"price":4},{"day":10,"price":5},{"day":11,"price":6},{"day":12,"price":7},{"day":13,"price":8},{"day":14,"price":8},{"day":15,"price":8},{"day":16,"price":8},{"day":17,"price":8},{"day":18,"price":8},{"day":19,"price":8},{"day":20,"price":8},{"day":21,"price":8},{"day":22,"price":8}]},{"shop":{"trade":"barber","price":9,"opened_on":10,"missed_on":[],"color":1},"points":[{"day":10,"price":9},{"day":11,"price":9},{"day":12,"price":9},{"day":13,"price":9},{"day":14,"price":9},{"day":15,"price":9},{"day":16,"price":9},{"day":17,"price":9},{"day":18,"price":9},{"day":19,"price":9},{"day":20,"price":9},{"day":21,"price":9},{"day":22,"price":9}]}]},"gazette":{"stories":[{"number":7,"day":17,"topic":"sustained","trade":"barber","text":"The town sustains a barber! 6 settlers arrive."},{"number":6,"day":10,"topic":"opened","trade":"barber","text":"Bram sets up as a barber, asking 9 coins."},{"number":5,"day":9,"topic":"closed","trade":"baker","text":"Pim the baker can't pay the rent, and closes. Tilly has a monopoly."},{"number":4,"day":8,"topic":"sustained","trade":"baker","text":"The town sustains a baker! 2 settlers arrive."},{"number":3,"day":3,"topic":"price_war","trade":"baker","text":"Price war! Pim and Tilly both cut the price of bread."},{"number":2,"day":2,"topic":"opened","trade":"baker","text":"Tilly sets up as another baker, asking 9 coins."},{"number":1,"day":1,"topic":"opened","trade":"baker","text":"Pim sets up as a baker, asking 10 coins."}]}}]}
