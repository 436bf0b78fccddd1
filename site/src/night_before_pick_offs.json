{"play":{"game":{"occasion":{"night":1},"order":[{"width":60,"tilt":0},{"width":44,"tilt":0},{"width":32,"tilt":0},{"width":68,"tilt":0},{"width":52,"tilt":0},{"width":52,"tilt":0},{"width":36,"tilt":0},{"width":24,"tilt":0},{"width":64,"tilt":0},{"width":40,"tilt":0},{"width":56,"tilt":0},{"width":28,"tilt":0},{"width":68,"tilt":0},{"width":48,"tilt":0},{"width":60,"tilt":0},{"width":36,"tilt":0},{"width":44,"tilt":0},{"width":64,"tilt":0},{"width":28,"tilt":0},{"width":56,"tilt":0},{"width":32,"tilt":0},{"width":48,"tilt":0},{"width":40,"tilt":0},{"width":24,"tilt":0}],"phase":"aiming","world":{"bodies":[{"basin":{"width":60,"center":{"x":152.71240233828482,"y":64.25999999999878},"angle":3.1358890032117925e-17,"is_taken":true},"velocity":{"x":0,"y":0},"spin":0},{"basin":{"width":44,"center":{"x":153.27449641726017,"y":63.20381285804413},"angle":0.000012827211782320135,"is_taken":false},"velocity":{"x":9.913877126219627e-11,"y":1.340812558466625e-10},"spin":-1.9051157462386237e-11},{"basin":{"width":32,"center":{"x":156.1706408316757,"y":63.996586185071536},"angle":-0.0009492670542633869,"is_taken":false},"velocity":{"x":2.332565548761315e-9,"y":1.1137682179804058e-9},"spin":-6.577036768929393e-10},{"basin":{"width":68,"center":{"x":147.15290701538206,"y":79.35127019265839},"angle":-0.11736987313397423,"is_taken":false},"velocity":{"x":1.1838736532194562e-8,"y":5.991320409931994e-9},"spin":-5.999764189375544e-10}],"pushes":[[[1,2,21],{"apart":0,"sideways":-0.0}],[[1,2,22],{"apart":0,"sideways":-0.0}],[[1,2,28],{"apart":0,"sideways":-0.0}],[[1,2,29],{"apart":0,"sideways":-0.0}],[[1,2,-16],{"apart":204.56917037277415,"sideways":-6.875239288701441}],[[1,2,-22],{"apart":45.15305002249413,"sideways":6.8720396344323715}],[[1,2,-23],{"apart":0,"sideways":-0.0}],[[1,2,-29],{"apart":0,"sideways":-0.0}],[[1,2,-30],{"apart":0,"sideways":-0.0}],[[1,3,3],{"apart":0,"sideways":0}],[[1,4,13],{"apart":210.41014008113262,"sideways":-46.05616398453448}],[[1,4,19],{"apart":149.18985808837394,"sideways":46.05616758786809}],[[2,3,3],{"apart":137.11391280747924,"sideways":-9.5084888982963}],[[2,3,34],{"apart":43.10367498031443,"sideways":0.34831387019765286}]],"still_ticks":60},"survey":{"findings":[{"width":60,"place":"taken","top":198},{"width":44,"place":{"stacked":["near","base"]},"top":163},{"width":32,"place":{"stacked":["near",{"nested":1}]},"top":152},{"width":68,"place":{"stacked":["near","perched"]},"top":399}]},"loads":[{"mat":"near","positions":[0],"stack":[{"width":60,"place":{"stacked":["near","base"]},"top":198}]}],"trips_left":3,"is_closing":false,"before_porter":{"findings":[{"width":60,"place":{"stacked":["near","base"]},"top":198}]},"lifts":[]},"take_backs_left":3,"history":[{"game":{"occasion":{"night":1},"order":[{"width":60,"tilt":0},{"width":44,"tilt":0},{"width":32,"tilt":0},{"width":68,"tilt":0},{"width":52,"tilt":0},{"width":52,"tilt":0},{"width":36,"tilt":0},{"width":24,"tilt":0},{"width":64,"tilt":0},{"width":40,"tilt":0},{"width":56,"tilt":0},{"width":28,"tilt":0},{"width":68,"tilt":0},{"width":48,"tilt":0},{"width":60,"tilt":0},{"width":36,"tilt":0},{"width":44,"tilt":0},{"width":64,"tilt":0},{"width":28,"tilt":0},{"width":56,"tilt":0},{"width":32,"tilt":0},{"width":48,"tilt":0},{"width":40,"tilt":0},{"width":24,"tilt":0}],"phase":"aiming","world":{"bodies":[{"basin":{"width":60,"center":{"x":152.71240233828482,"y":64.25999999999878},"angle":3.1358890032117925e-17,"is_taken":true},"velocity":{"x":0,"y":0},"spin":0}],"pushes":[],"still_ticks":289},"survey":{"findings":[{"width":60,"place":"taken","top":198}]},"loads":[{"mat":"near","positions":[0],"stack":[{"width":60,"place":{"stacked":["near","base"]},"top":198}]}],"trips_left":3,"last_trip":{"mat":"near","lift":{"before":{"findings":[{"width":60,"place":{"stacked":["near","base"]},"top":198}]},"picked_up":{"findings":[{"width":60,"place":{"stacked":["near","base"]},"top":198}]},"after":{"findings":[{"width":60,"place":{"stacked":["near","base"]},"top":198}]},"limit":260}},"is_closing":false,"before_porter":{"findings":[{"width":60,"place":{"stacked":["near","base"]},"top":198}]},"lifts":[]},"aim":{"reach":152,"arc":190,"spin":0}},{"game":{"occasion":{"night":1},"order":[{"width":60,"tilt":0},{"width":44,"tilt":0},{"width":32,"tilt":0},{"width":68,"tilt":0},{"width":52,"tilt":0},{"width":52,"tilt":0},{"width":36,"tilt":0},{"width":24,"tilt":0},{"width":64,"tilt":0},{"width":40,"tilt":0},{"width":56,"tilt":0},{"width":28,"tilt":0},{"width":68,"tilt":0},{"width":48,"tilt":0},{"width":60,"tilt":0},{"width":36,"tilt":0},{"width":44,"tilt":0},{"width":64,"tilt":0},{"width":28,"tilt":0},{"width":56,"tilt":0},{"width":32,"tilt":0},{"width":48,"tilt":0},{"width":40,"tilt":0},{"width":24,"tilt":0}],"phase":"aiming","world":{"bodies":[{"basin":{"width":60,"center":{"x":152.71240233828482,"y":64.25999999999878},"angle":3.1358890032117925e-17,"is_taken":true},"velocity":{"x":0,"y":0},"spin":0},{"basin":{"width":44,"center":{"x":153.06156125966157,"y":63.20399995759319},"angle":-3.212637163673529e-9,"is_taken":false},"velocity":{"x":0,"y":0},"spin":0}],"pushes":[[[1,2,13],{"apart":54.93888880298961,"sideways":-16.816641437369746}],[[1,2,19],{"apart":54.93888897478816,"sideways":16.816641437369746}]],"still_ticks":60},"survey":{"findings":[{"width":60,"place":"taken","top":198},{"width":44,"place":{"stacked":["near","base"]},"top":163}]},"loads":[{"mat":"near","positions":[0],"stack":[{"width":60,"place":{"stacked":["near","base"]},"top":198}]}],"trips_left":3,"is_closing":false,"before_porter":{"findings":[{"width":60,"place":{"stacked":["near","base"]},"top":198}]},"lifts":[]},"aim":{"reach":152,"arc":190,"spin":0}},{"game":{"occasion":{"night":1},"order":[{"width":60,"tilt":0},{"width":44,"tilt":0},{"width":32,"tilt":0},{"width":68,"tilt":0},{"width":52,"tilt":0},{"width":52,"tilt":0},{"width":36,"tilt":0},{"width":24,"tilt":0},{"width":64,"tilt":0},{"width":40,"tilt":0},{"width":56,"tilt":0},{"width":28,"tilt":0},{"width":68,"tilt":0},{"width":48,"tilt":0},{"width":60,"tilt":0},{"width":36,"tilt":0},{"width":44,"tilt":0},{"width":64,"tilt":0},{"width":28,"tilt":0},{"width":56,"tilt":0},{"width":32,"tilt":0},{"width":48,"tilt":0},{"width":40,"tilt":0},{"width":24,"tilt":0}],"phase":"aiming","world":{"bodies":[{"basin":{"width":60,"center":{"x":152.71240233828482,"y":64.25999999999878},"angle":3.1358890032117925e-17,"is_taken":true},"velocity":{"x":0,"y":0},"spin":0},{"basin":{"width":44,"center":{"x":153.177736728292,"y":63.203993443444176},"angle":-4.683571266310007e-7,"is_taken":false},"velocity":{"x":1.1606877075625088e-16,"y":-6.617938226203415e-23},"spin":-1.5190639189092234e-17},{"basin":{"width":32,"center":{"x":155.6237433251173,"y":64.01199229776239},"angle":-4.683572224294533e-7,"is_taken":false},"velocity":{"x":8.326672684690806e-17,"y":9.099665060105248e-23},"spin":-9.15070868735301e-18}],"pushes":[[[1,2,21],{"apart":0,"sideways":0}],[[1,2,22],{"apart":0,"sideways":0}],[[1,2,-16],{"apart":39.955546955151476,"sideways":5.365046410772286}],[[1,2,-22],{"apart":39.955564155950874,"sideways":-5.365008983834268}],[[1,2,-23],{"apart":0,"sideways":0}],[[1,3,13],{"apart":87.49052894175055,"sideways":20.56404445096436}],[[1,3,19],{"apart":102.29835994713834,"sideways":-20.56404445096436}]],"still_ticks":60},"survey":{"findings":[{"width":60,"place":"taken","top":198},{"width":44,"place":{"stacked":["near","base"]},"top":163},{"width":32,"place":{"stacked":["near",{"nested":1}]},"top":152}]},"loads":[{"mat":"near","positions":[0],"stack":[{"width":60,"place":{"stacked":["near","base"]},"top":198}]}],"trips_left":3,"is_closing":false,"before_porter":{"findings":[{"width":60,"place":{"stacked":["near","base"]},"top":198}]},"lifts":[]},"aim":{"reach":152,"arc":190,"spin":0}}]}}
