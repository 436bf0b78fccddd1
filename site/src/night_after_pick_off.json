{"play":{"game":{"occasion":{"night":1},"order":[{"width":60,"tilt":0},{"width":44,"tilt":0},{"width":32,"tilt":0},{"width":52,"tilt":0},{"width":52,"tilt":0},{"width":36,"tilt":0},{"width":68,"tilt":0},{"width":24,"tilt":0},{"width":64,"tilt":0},{"width":40,"tilt":0},{"width":56,"tilt":0},{"width":28,"tilt":0},{"width":68,"tilt":0},{"width":48,"tilt":0},{"width":60,"tilt":0},{"width":36,"tilt":0},{"width":44,"tilt":0},{"width":64,"tilt":0},{"width":28,"tilt":0},{"width":56,"tilt":0},{"width":32,"tilt":0},{"width":48,"tilt":0},{"width":40,"tilt":0},{"width":24,"tilt":0}],"phase":"flying","move_ticks":0,"world":{"bodies":[{"basin":{"width":60,"center":{"x":152.79736378896538,"y":64.25974363998901},"angle":-0.0000026835075153605566,"is_taken":false},"velocity":{"x":2.5701613700773615e-10,"y":4.963535046784791e-10},"spin":-4.105758997787231e-11},{"basin":{"width":44,"center":{"x":156.95562515329595,"y":64.77741474742844},"angle":0.0001383836824831346,"is_taken":false},"velocity":{"x":7.91365816207416e-9,"y":6.129424615893293e-9},"spin":-1.3963906181754218e-9},{"basin":{"width":32,"center":{"x":159.85628882125408,"y":65.5839415710349},"angle":0.0003085153382397521,"is_taken":false},"velocity":{"x":1.6144346316781415e-8,"y":8.827071255026072e-9},"spin":-4.086861904075166e-9},{"basin":{"width":52,"center":{"x":256.1020246979548,"y":63.73199964848632},"angle":2.1382745200194475e-8,"is_taken":true},"velocity":{"x":0,"y":0},"spin":0},{"basin":{"width":52,"center":{"x":358.41786375703106,"y":63.732},"angle":-6.124911992503722e-17,"is_taken":false},"velocity":{"x":1.1102230246251565e-16,"y":0},"spin":-1.3877787807814457e-17},{"basin":{"width":36,"center":{"x":258.1207978396803,"y":64.27599728151581},"angle":1.9613073245219627e-7,"is_taken":true},"velocity":{"x":0,"y":0},"spin":0},{"basin":{"width":68,"center":{"x":148.14716591662315,"y":80.98310081722674},"angle":-0.2293642537536185,"is_taken":false},"velocity":{"x":7.379678356242365e-8,"y":5.250291339298308e-8},"spin":-3.817559237660607e-9},{"basin":{"width":24,"center":{"x":62,"y":124},"angle":-0.0,"is_taken":false},"velocity":{"x":270.0347592233234,"y":287.36857940168625},"spin":-0.0}],"pushes":[[[0,1,21],{"apart":0,"sideways":-0.0}],[[0,1,22],{"apart":0,"sideways":-0.0}],[[0,1,28],{"apart":0,"sideways":-0.0}],[[0,1,29],{"apart":0,"sideways":-0.0}],[[0,1,-16],{"apart":227.9475345687687,"sideways":-17.60755430190789}],[[0,1,-22],{"apart":123.1755593101453,"sideways":7.0605680326622915}],[[0,1,-23],{"apart":13.408656990156615,"sideways":1.8234932932804497}],[[0,1,-29],{"apart":0,"sideways":0}],[[0,1,-30],{"apart":0,"sideways":-0.0}],[[0,7,13],{"apart":248.2904382546251,"sideways":-103.21781993192812}],[[0,7,19],{"apart":261.1428953113845,"sideways":103.21781960107892}],[[1,2,21],{"apart":0,"sideways":-0.0}],[[1,2,22],{"apart":0,"sideways":-0.0}],[[1,2,28],{"apart":0,"sideways":-0.0}],[[1,2,29],{"apart":0,"sideways":-0.0}],[[1,2,-16],{"apart":228.4365671696563,"sideways":-2.2635122692835554}],[[1,2,-22],{"apart":21.28565287733689,"sideways":2.2289544767690903}],[[1,2,-23],{"apart":0,"sideways":-0.0}],[[1,2,-29],{"apart":0,"sideways":-0.0}],[[1,2,-30],{"apart":0,"sideways":-0.0}],[[2,6,3],{"apart":151.59841283596796,"sideways":13.1596612624715}],[[2,6,34],{"apart":0,"sideways":-0.0}],[[2,6,35],{"apart":28.910924938654205,"sideways":-1.1252247925139958}],[[2,6,-30],{"apart":0,"sideways":0}],[[4,9,13],{"apart":64.92777777777778,"sideways":-18.7393740785198}],[[4,9,19],{"apart":64.92777777777778,"sideways":18.7393740785198}]],"still_ticks":0},"survey":{"findings":[{"width":60,"place":{"stacked":["near","base"]},"top":198},{"width":44,"place":{"stacked":["near",{"nested":0}]},"top":179},{"width":32,"place":{"stacked":["near",{"nested":1}]},"top":168},{"width":52,"place":"taken","top":180},{"width":52,"place":{"stacked":["far","base"]},"top":180},{"width":36,"place":"taken","top":161},{"width":68,"place":{"stacked":["near","perched"]},"top":449}]},"loads":[{"mat":"middle","positions":[3,5],"stack":[{"width":52,"place":{"stacked":["middle","base"]},"top":180},{"width":36,"place":{"stacked":["middle",{"nested":4}]},"top":161}]}],"trips_left":3,"pick_offs_made":1,"is_closing":false,"before_porter":{"findings":[{"width":60,"place":{"stacked":["near","base"]},"top":198},{"width":44,"place":{"stacked":["near",{"nested":0}]},"top":179},{"width":32,"place":{"stacked":["near",{"nested":1}]},"top":168},{"width":68,"place":{"stacked":["near","perched"]},"top":452},{"width":52,"place":{"stacked":["middle","base"]},"top":180},{"width":52,"place":{"stacked":["far","base"]},"top":180},{"width":36,"place":{"stacked":["middle",{"nested":4}]},"top":161}]},"lifts":[]},"take_backs_left":3,"history":[{"game":{"occasion":{"night":1},"order":[{"width":60,"tilt":0},{"width":44,"tilt":0},{"width":32,"tilt":0},{"width":52,"tilt":0},{"width":52,"tilt":0},{"width":36,"tilt":0},{"width":68,"tilt":0},{"width":24,"tilt":0},{"width":64,"tilt":0},{"width":40,"tilt":0},{"width":56,"tilt":0},{"width":28,"tilt":0},{"width":68,"tilt":0},{"width":48,"tilt":0},{"width":60,"tilt":0},{"width":36,"tilt":0},{"width":44,"tilt":0},{"width":64,"tilt":0},{"width":28,"tilt":0},{"width":56,"tilt":0},{"width":32,"tilt":0},{"width":48,"tilt":0},{"width":40,"tilt":0},{"width":24,"tilt":0}],"phase":"aiming","move_ticks":0,"world":{"bodies":[{"basin":{"width":60,"center":{"x":152.77088215605485,"y":64.25998189741988},"angle":4.378164395067925e-7,"is_taken":false},"velocity":{"x":-3.146471957945929e-17,"y":5.592241508775606e-17},"spin":2.3195144317269068e-18},{"basin":{"width":44,"center":{"x":156.94389145038386,"y":64.77426222350043},"angle":-0.000005376238669182528,"is_taken":false},"velocity":{"x":-3.773395926144897e-18,"y":1.4578709174121617e-16},"spin":-3.504178259812522e-18},{"basin":{"width":32,"center":{"x":159.85494952507486,"y":65.57922388764781},"angle":0.0003060003027038229,"is_taken":false},"velocity":{"x":2.775557561442248e-17,"y":2.2204415726323446e-16},"spin":-9.400059689527272e-18},{"basin":{"width":52,"center":{"x":256.1020246979548,"y":63.73199964848632},"angle":2.1382745200194475e-8,"is_taken":true},"velocity":{"x":0,"y":0},"spin":0},{"basin":{"width":52,"center":{"x":358.41786375703106,"y":63.732},"angle":8.440149273016504e-17,"is_taken":false},"velocity":{"x":0,"y":0},"spin":0},{"basin":{"width":36,"center":{"x":258.1207978396803,"y":64.27599728151581},"angle":1.9613073245219627e-7,"is_taken":true},"velocity":{"x":0,"y":0},"spin":0}],"pushes":[[[0,1,21],{"apart":0,"sideways":-0.0}],[[0,1,22],{"apart":0,"sideways":-0.0}],[[0,1,28],{"apart":0,"sideways":-0.0}],[[0,1,29],{"apart":0,"sideways":-0.0}],[[0,1,-16],{"apart":86.084446872817,"sideways":-10.689471039434165}],[[0,1,-22],{"apart":103.63553068822652,"sideways":10.64306839597405}],[[0,1,-23],{"apart":0.08187840632918088,"sideways":-0.013791245881088907}],[[0,1,-29],{"apart":0,"sideways":0}],[[0,1,-30],{"apart":0,"sideways":-0.0}],[[0,6,13],{"apart":141.34957113597173,"sideways":-54.7650809481349}],[[0,6,19],{"apart":198.2726510862505,"sideways":54.765080948134894}],[[1,2,21],{"apart":0,"sideways":0}],[[1,2,22],{"apart":0,"sideways":0}],[[1,2,28],{"apart":0,"sideways":0}],[[1,2,29],{"apart":0,"sideways":0}],[[1,2,-16],{"apart":39.96095353518305,"sideways":-5.238841039240985}],[[1,2,-22],{"apart":39.950157574773115,"sideways":5.239270660446533}],[[1,2,-23],{"apart":0,"sideways":0}],[[1,2,-29],{"apart":0,"sideways":0}],[[1,2,-30],{"apart":0,"sideways":0}],[[4,8,13],{"apart":64.92777777777778,"sideways":-18.73880269959303}],[[4,8,19],{"apart":64.92777777777778,"sideways":18.73880269959303}]],"still_ticks":60},"survey":{"findings":[{"width":60,"place":{"stacked":["near","base"]},"top":198},{"width":44,"place":{"stacked":["near",{"nested":0}]},"top":179},{"width":32,"place":{"stacked":["near",{"nested":1}]},"top":168},{"width":52,"place":"taken","top":180},{"width":52,"place":{"stacked":["far","base"]},"top":180},{"width":36,"place":"taken","top":161}]},"loads":[{"mat":"middle","positions":[3,5],"stack":[{"width":52,"place":{"stacked":["middle","base"]},"top":180},{"width":36,"place":{"stacked":["middle",{"nested":4}]},"top":161}]}],"trips_left":3,"pick_offs_made":1,"last_pick_off":{"width":68,"mat":"near"},"is_closing":false,"before_porter":{"findings":[{"width":60,"place":{"stacked":["near","base"]},"top":198},{"width":44,"place":{"stacked":["near",{"nested":0}]},"top":179},{"width":32,"place":{"stacked":["near",{"nested":1}]},"top":168},{"width":68,"place":{"stacked":["near","perched"]},"top":452},{"width":52,"place":{"stacked":["middle","base"]},"top":180},{"width":52,"place":{"stacked":["far","base"]},"top":180},{"width":36,"place":{"stacked":["middle",{"nested":4}]},"top":161}]},"lifts":[]},"aim":{"reach":152,"arc":190,"spin":0}},{"game":{"occasion":{"night":1},"order":[{"width":60,"tilt":0},{"width":44,"tilt":0},{"width":32,"tilt":0},{"width":52,"tilt":0},{"width":52,"tilt":0},{"width":36,"tilt":0},{"width":68,"tilt":0},{"width":24,"tilt":0},{"width":64,"tilt":0},{"width":40,"tilt":0},{"width":56,"tilt":0},{"width":28,"tilt":0},{"width":68,"tilt":0},{"width":48,"tilt":0},{"width":60,"tilt":0},{"width":36,"tilt":0},{"width":44,"tilt":0},{"width":64,"tilt":0},{"width":28,"tilt":0},{"width":56,"tilt":0},{"width":32,"tilt":0},{"width":48,"tilt":0},{"width":40,"tilt":0},{"width":24,"tilt":0}],"phase":"aiming","move_ticks":0,"world":{"bodies":[{"basin":{"width":60,"center":{"x":152.79736378896538,"y":64.25974363998901},"angle":-0.0000026835075153605566,"is_taken":false},"velocity":{"x":2.5701613700773615e-10,"y":4.963535046784791e-10},"spin":-4.105758997787231e-11},{"basin":{"width":44,"center":{"x":156.95562515329595,"y":64.77741474742844},"angle":0.0001383836824831346,"is_taken":false},"velocity":{"x":7.91365816207416e-9,"y":6.129424615893293e-9},"spin":-1.3963906181754218e-9},{"basin":{"width":32,"center":{"x":159.85628882125408,"y":65.5839415710349},"angle":0.0003085153382397521,"is_taken":false},"velocity":{"x":1.6144346316781415e-8,"y":8.827071255026072e-9},"spin":-4.086861904075166e-9},{"basin":{"width":52,"center":{"x":256.1020246979548,"y":63.73199964848632},"angle":2.1382745200194475e-8,"is_taken":true},"velocity":{"x":0,"y":0},"spin":0},{"basin":{"width":52,"center":{"x":358.41786375703106,"y":63.732},"angle":-6.124911992503722e-17,"is_taken":false},"velocity":{"x":1.1102230246251565e-16,"y":0},"spin":-1.3877787807814457e-17},{"basin":{"width":36,"center":{"x":258.1207978396803,"y":64.27599728151581},"angle":1.9613073245219627e-7,"is_taken":true},"velocity":{"x":0,"y":0},"spin":0},{"basin":{"width":68,"center":{"x":148.14716591662315,"y":80.98310081722674},"angle":-0.2293642537536185,"is_taken":false},"velocity":{"x":7.379678356242365e-8,"y":5.250291339298308e-8},"spin":-3.817559237660607e-9}],"pushes":[[[0,1,21],{"apart":0,"sideways":-0.0}],[[0,1,22],{"apart":0,"sideways":-0.0}],[[0,1,28],{"apart":0,"sideways":-0.0}],[[0,1,29],{"apart":0,"sideways":-0.0}],[[0,1,-16],{"apart":227.9475345687687,"sideways":-17.60755430190789}],[[0,1,-22],{"apart":123.1755593101453,"sideways":7.0605680326622915}],[[0,1,-23],{"apart":13.408656990156615,"sideways":1.8234932932804497}],[[0,1,-29],{"apart":0,"sideways":0}],[[0,1,-30],{"apart":0,"sideways":-0.0}],[[0,7,13],{"apart":248.2904382546251,"sideways":-103.21781993192812}],[[0,7,19],{"apart":261.1428953113845,"sideways":103.21781960107892}],[[1,2,21],{"apart":0,"sideways":-0.0}],[[1,2,22],{"apart":0,"sideways":-0.0}],[[1,2,28],{"apart":0,"sideways":-0.0}],[[1,2,29],{"apart":0,"sideways":-0.0}],[[1,2,-16],{"apart":228.4365671696563,"sideways":-2.2635122692835554}],[[1,2,-22],{"apart":21.28565287733689,"sideways":2.2289544767690903}],[[1,2,-23],{"apart":0,"sideways":-0.0}],[[1,2,-29],{"apart":0,"sideways":-0.0}],[[1,2,-30],{"apart":0,"sideways":-0.0}],[[2,6,3],{"apart":151.59841283596796,"sideways":13.1596612624715}],[[2,6,34],{"apart":0,"sideways":-0.0}],[[2,6,35],{"apart":28.910924938654205,"sideways":-1.1252247925139958}],[[2,6,-30],{"apart":0,"sideways":0}],[[4,9,13],{"apart":64.92777777777778,"sideways":-18.7393740785198}],[[4,9,19],{"apart":64.92777777777778,"sideways":18.7393740785198}]],"still_ticks":60},"survey":{"findings":[{"width":60,"place":{"stacked":["near","base"]},"top":198},{"width":44,"place":{"stacked":["near",{"nested":0}]},"top":179},{"width":32,"place":{"stacked":["near",{"nested":1}]},"top":168},{"width":52,"place":"taken","top":180},{"width":52,"place":{"stacked":["far","base"]},"top":180},{"width":36,"place":"taken","top":161},{"width":68,"place":{"stacked":["near","perched"]},"top":449}]},"loads":[{"mat":"middle","positions":[3,5],"stack":[{"width":52,"place":{"stacked":["middle","base"]},"top":180},{"width":36,"place":{"stacked":["middle",{"nested":4}]},"top":161}]}],"trips_left":3,"pick_offs_made":1,"is_closing":false,"before_porter":{"findings":[{"width":60,"place":{"stacked":["near","base"]},"top":198},{"width":44,"place":{"stacked":["near",{"nested":0}]},"top":179},{"width":32,"place":{"stacked":["near",{"nested":1}]},"top":168},{"width":68,"place":{"stacked":["near","perched"]},"top":452},{"width":52,"place":{"stacked":["middle","base"]},"top":180},{"width":52,"place":{"stacked":["far","base"]},"top":180},{"width":36,"place":{"stacked":["middle",{"nested":4}]},"top":161}]},"lifts":[]},"aim":{"reach":356,"arc":190,"spin":0}}],"seed":788639468}}
