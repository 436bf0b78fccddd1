{"play":{"game":{"occasion":{"night":896},"order":[{"width":68,"tilt":135},{"width":48,"tilt":-135},{"width":56,"tilt":45},{"width":48,"tilt":45},{"width":64,"tilt":-90},{"width":24,"tilt":90},{"width":40,"tilt":-45},{"width":28,"tilt":0},{"width":36,"tilt":45},{"width":68,"tilt":45},{"width":56,"tilt":180},{"width":44,"tilt":-45},{"width":52,"tilt":180},{"width":32,"tilt":45},{"width":52,"tilt":180},{"width":32,"tilt":0},{"width":64,"tilt":-135},{"width":40,"tilt":-90},{"width":24,"tilt":45},{"width":36,"tilt":180},{"width":60,"tilt":0},{"width":28,"tilt":-45},{"width":60,"tilt":-135},{"width":44,"tilt":-45}],"phase":{"lifting":["near",7200]},"world":{"bodies":[{"basin":{"width":68,"center":{"x":215.03030975900853,"y":6.789981981022665},"angle":-6.283167587356214,"is_taken":false},"velocity":{"x":0.10192551253612606,"y":-0.037247338596880175},"spin":0.006497896890139274},{"basin":{"width":48,"center":{"x":93.80996763391973,"y":-0.3907394977183855},"angle":6.675676969318854,"is_taken":false},"velocity":{"x":0.4128670182621802,"y":0.2674341365162096},"spin":0.060189328458018596},{"basin":{"width":56,"center":{"x":154.1461783662078,"y":5.9984662070653725},"angle":0.00006262462703943696,"is_taken":false},"velocity":{"x":0.05484584109045196,"y":0.42252871849412},"spin":0.029418021724490734},{"basin":{"width":48,"center":{"x":159.6663159875152,"y":10.220786316394703},"angle":0.22914061640633387,"is_taken":false},"velocity":{"x":-0.2184941446601154,"y":0.13797032291623124},"spin":0.012638655550074235},{"basin":{"width":64,"center":{"x":149.15343610694543,"y":21.508831855806527},"angle":-0.09353801377387287,"is_taken":false},"velocity":{"x":-0.0916514010767216,"y":-0.26919618996587535},"spin":0.018234221700186747},{"basin":{"width":24,"center":{"x":169.6035731164276,"y":23.25158864728175},"angle":0.8751816022053803,"is_taken":false},"velocity":{"x":-0.2626851007918368,"y":0.17245520968096228},"spin":0.004230763489578543},{"basin":{"width":40,"center":{"x":152.13505414738242,"y":24.327399324792104},"angle":0.1462003725718621,"is_taken":false},"velocity":{"x":-0.045656003892544574,"y":0.03435760280764916},"spin":-0.003752610713925013},{"basin":{"width":28,"center":{"x":149.64165196605904,"y":28.928330356268834},"angle":3.370006983034385,"is_taken":false},"velocity":{"x":-0.08372649263801879,"y":-0.008311483255532437},"spin":0.01999853551064354},{"basin":{"width":36,"center":{"x":129.03255998818773,"y":40.36008138424761},"angle":-0.6845562435100502,"is_taken":false},"velocity":{"x":0.08493889736858687,"y":0.11972808805767762},"spin":0.013397199166348035},{"basin":{"width":68,"center":{"x":156.25114662056248,"y":44.13823995560905},"angle":0.00737076021712364,"is_taken":false},"velocity":{"x":-0.027780771221796095,"y":-0.14937608168344452},"spin":0.006587555771289197},{"basin":{"width":56,"center":{"x":845.0338956161553,"y":5.998081018518518},"angle":-12.566370614359172,"is_taken":false},"velocity":{"x":6.082566327159132e-13,"y":2.266520304772257e-13},"spin":-1.143252159607755e-13},{"basin":{"width":44,"center":{"x":113.58822647582521,"y":18.55584699584389},"angle":0.8847921264808714,"is_taken":false},"velocity":{"x":-0.6261613681269425,"y":0.634807545584969},"spin":0.018025846012211934},{"basin":{"width":52,"center":{"x":54.29603198128772,"y":6.533733406423153},"angle":0.04578053201278015,"is_taken":false},"velocity":{"x":3.7283024721106006,"y":-11.303405081712947},"spin":-1.3799725002124053},{"basin":{"width":32,"center":{"x":59.15943445356117,"y":5.518617544614844},"angle":0.2560814923539931,"is_taken":false},"velocity":{"x":-1.536611334491096,"y":23.61598550306894},"spin":6.080102448401553},{"basin":{"width":52,"center":{"x":117.15622936191967,"y":43.53047233677426},"angle":-2.0754230475043998,"is_taken":false},"velocity":{"x":-0.3816478322822997,"y":-0.03125610396268563},"spin":0.0060536148406074575},{"basin":{"width":32,"center":{"x":93.64497016800695,"y":27.095399851222034},"angle":0.6275931004847742,"is_taken":false},"velocity":{"x":-0.3074189090634021,"y":-0.7313392284095614},"spin":0.024044979662410218},{"basin":{"width":64,"center":{"x":11.771519379922198,"y":6.86186006183372},"angle":3.432434133365857,"is_taken":false},"velocity":{"x":-0.48969466312017607,"y":-0.016291540083258976},"spin":0.004741140269914108},{"basin":{"width":40,"center":{"x":-2.2745961614921466,"y":4.520671762461624},"angle":2.849335965935038,"is_taken":false},"velocity":{"x":4.3867262676491715e-13,"y":-2.1932455851469967e-13},"spin":-1.6783796574770804e-13},{"basin":{"width":24,"center":{"x":93.19873861452764,"y":28.058561643836768},"angle":0.6276020043925598,"is_taken":false},"velocity":{"x":-0.29818991071143364,"y":-0.8570889205450722},"spin":0.03694416090554567},{"basin":{"width":36,"center":{"x":89.43689691530966,"y":18.532865877752574},"angle":-0.6161684873821052,"is_taken":false},"velocity":{"x":0.6265593836299318,"y":-1.1269609980209598},"spin":0.10817978952742306},{"basin":{"width":60,"center":{"x":142.35338447403393,"y":66.73815710646534},"angle":-0.14103488333084513,"is_taken":false},"velocity":{"x":0.008115719525970849,"y":-0.15767561340096073},"spin":0.006545684801298506},{"basin":{"width":28,"center":{"x":151.14964976602243,"y":64.96317098041101},"angle":-0.13998344345762478,"is_taken":false},"velocity":{"x":0.08540854518459143,"y":-0.14936811176476464},"spin":0.0006494324796147465},{"basin":{"width":60,"center":{"x":42.7783262311231,"y":24.37150781209866},"angle":5.2374984754482785,"is_taken":false},"velocity":{"x":-0.4704080868824716,"y":0.9431051786905049},"spin":0.0344399610560922},{"basin":{"width":44,"center":{"x":42.248410673652195,"y":17.798250162194787},"angle":5.829665027581949,"is_taken":false},"velocity":{"x":-0.37623087529269456,"y":0.01456943893651172},"spin":0.015213593492329341}],"pushes":[[[0,2,-32],{"apart":0,"sideways":-0.0}],[[0,27,13],{"apart":92.73995506793143,"sideways":-34.80906739633494}],[[0,27,19],{"apart":92.13563131683125,"sideways":35.724772007776494}],[[1,11,26],{"apart":0,"sideways":-0.0}],[[1,11,27],{"apart":66.10600569702095,"sideways":11.238020968493561}],[[1,11,-17],{"apart":0,"sideways":-0.0}],[[1,11,-18],{"apart":19.98556090616359,"sideways":-3.3975453540478107}],[[1,12,3],{"apart":114.89939637101136,"sideways":-19.532897383071933}],[[1,13,3],{"apart":0,"sideways":-0.0}],[[1,14,35],{"apart":0,"sideways":0}],[[1,19,35],{"apart":0,"sideways":0}],[[1,19,-36],{"apart":0,"sideways":0}],[[1,27,1],{"apart":146.1088947927365,"sideways":8.367372476851223}],[[1,27,19],{"apart":160.13633449396633,"sideways":79.61597521825935}],[[2,3,-16],{"apart":822.539815616955,"sideways":27.337031226728335}],[[2,3,-30],{"apart":0,"sideways":-0.0}],[[2,4,2],{"apart":72.80231506417933,"sideways":-12.376393560910486}],[[2,27,13],{"apart":753.9427380420636,"sideways":-114.30363889408329}],[[2,27,19],{"apart":255.67546078887733,"sideways":72.13907968649688}],[[3,4,3],{"apart":605.4281466471488,"sideways":-102.9227849300153}],[[3,4,35],{"apart":206.33673020405863,"sideways":-35.07724413468997}],[[4,5,20],{"apart":0,"sideways":0}],[[4,5,21],{"apart":0,"sideways":0}],[[4,5,-10],{"apart":63.22099633562236,"sideways":-3.4429610762395892}],[[4,5,-16],{"apart":0,"sideways":-0.0}],[[4,5,-17],{"apart":148.5000146274055,"sideways":-18.09007695880892}],[[4,5,-24],{"apart":0,"sideways":0}],[[4,6,-16],{"apart":0,"sideways":0}],[[4,7,-34],{"apart":292.88511307483935,"sideways":-45.32867021956766}],[[4,11,9],{"apart":177.38571660818198,"sideways":30.15557182339094}],[[4,11,-20],{"apart":202.70204342042774,"sideways":-34.45934738147272}],[[5,6,3],{"apart":145.2444631082872,"sideways":-8.19110472125015}],[[5,6,35],{"apart":0,"sideways":0}],[[5,6,-36],{"apart":57.72500012178522,"sideways":9.813250020703489}],[[5,9,33],{"apart":0,"sideways":-0.0}],[[6,7,11],{"apart":67.18168821407389,"sideways":-11.42088699639256}],[[6,7,-5],{"apart":109.83805600357881,"sideways":14.15768864933061}],[[6,7,-33],{"apart":143.51078685215063,"sideways":-8.720181302696291}],[[6,8,3],{"apart":78.47227856580366,"sideways":13.340287356186623}],[[6,9,33],{"apart":54.28259849481182,"sideways":-9.228041744118011}],[[7,8,23],{"apart":170.74499153347054,"sideways":-14.967092535545893}],[[8,9,33],{"apart":93.50296869147171,"sideways":-9.090944413659752}],[[8,9,-2],{"apart":0,"sideways":-0.0}],[[8,11,-34],{"apart":0,"sideways":0}],[[8,14,1],{"apart":0,"sideways":0}],[[8,14,2],{"apart":55.358210805761416,"sideways":-0.8180845963969201}],[[8,14,-8],{"apart":0,"sideways":-0.0}],[[10,27,13],{"apart":76.00651041659715,"sideways":-21.441907642514543}],[[10,27,19],{"apart":76.00651041661591,"sideways":21.441907642499718}],[[11,14,-34],{"apart":86.42397091149644,"sideways":-14.692075054954396}],[[12,13,-10],{"apart":760989.6006400819,"sideways":-99841.96994636366}],[[12,13,-16],{"apart":889247.5479840213,"sideways":-78278.76146539376}],[[12,13,-22],{"apart":127878.9311590011,"sideways":21739.418297030188}],[[12,16,1],{"apart":0,"sideways":-0.0}],[[12,16,2],{"apart":0,"sideways":0}],[[12,16,-8],{"apart":0,"sideways":-0.0}],[[12,19,33],{"apart":125.28832875295753,"sideways":21.29901588800278}],[[13,16,1],{"apart":0,"sideways":-0.0}],[[13,16,-2],{"apart":0,"sideways":-0.0}],[[13,22,3],{"apart":0,"sideways":0}],[[13,22,29],{"apart":0,"sideways":0}],[[13,22,-35],{"apart":0,"sideways":0}],[[13,22,-36],{"apart":0,"sideways":0}],[[13,27,13],{"apart":0,"sideways":-0.0}],[[14,15,-22],{"apart":57.8980390796026,"sideways":9.842666643532443}],[[14,19,-36],{"apart":0,"sideways":0}],[[15,18,-16],{"apart":35.24563608262239,"sideways":-5.991758134045806}],[[15,18,-22],{"apart":23.83361973744688,"sideways":-4.05171535536597}],[[15,19,1],{"apart":0,"sideways":-0.0}],[[15,19,2],{"apart":46.97787219641554,"sideways":-6.777729634018545}],[[15,19,9],{"apart":96.54988876741027,"sideways":-8.61055757848497}],[[15,19,-8],{"apart":0,"sideways":-0.0}],[[15,19,-14],{"apart":0,"sideways":-0.0}],[[16,23,9],{"apart":0,"sideways":-0.0}],[[16,23,-15],{"apart":0,"sideways":-0.0}],[[16,27,25],{"apart":0,"sideways":-0.0}],[[17,27,7],{"apart":63.984912443698384,"sideways":9.37482923254256}],[[17,27,31],{"apart":44.59581660595938,"sideways":-9.374829246182653}],[[18,19,1],{"apart":37.244944817915346,"sideways":6.33164061904561}],[[20,21,21],{"apart":0,"sideways":-0.0}],[[20,21,22],{"apart":0,"sideways":-0.0}],[[20,21,-16],{"apart":31.191076370961742,"sideways":-5.302482983063497}],[[20,21,-22],{"apart":50.87696144869068,"sideways":-8.649083446277416}],[[20,21,-23],{"apart":0,"sideways":-0.0}],[[20,21,-29],{"apart":0,"sideways":-0.0}],[[20,24,13],{"apart":0,"sideways":-0.0}],[[20,24,19],{"apart":196.7392091071728,"sideways":32.457647875956596}],[[22,23,13],{"apart":0,"sideways":-0.0}],[[22,23,-3],{"apart":0,"sideways":-0.0}]],"still_ticks":0},"survey":{"findings":[{"width":68,"place":"spilled","top":-364},{"width":48,"place":"spilled","top":-387},{"width":56,"place":"spilled","top":-391},{"width":48,"place":"spilled","top":-310},{"width":64,"place":"spilled","top":-198},{"width":24,"place":"spilled","top":-202},{"width":40,"place":"spilled","top":-203},{"width":28,"place":"spilled","top":-230},{"width":36,"place":"spilled","top":22},{"width":68,"place":"spilled","top":25},{"width":56,"place":"spilled","top":-391},{"width":44,"place":"spilled","top":-158},{"width":52,"place":"spilled","top":-374},{"width":32,"place":"spilled","top":-397},{"width":52,"place":"spilled","top":38},{"width":32,"place":"spilled","top":-106},{"width":64,"place":"spilled","top":-357},{"width":40,"place":"spilled","top":-453},{"width":24,"place":"spilled","top":-130},{"width":36,"place":"spilled","top":-176},{"width":60,"place":{"stacked":["near","base"]},"top":281},{"width":28,"place":{"stacked":["near",{"nested":20}]},"top":182},{"width":60,"place":"spilled","top":-21},{"width":44,"place":"spilled","top":-175}]},"loads":[],"trips_left":3,"pick_offs_made":0,"is_closing":true,"before_porter":{"findings":[{"width":68,"place":"spilled","top":-364},{"width":48,"place":"spilled","top":-387},{"width":56,"place":"spilled","top":-391},{"width":48,"place":"spilled","top":-310},{"width":64,"place":"spilled","top":-198},{"width":24,"place":"spilled","top":-202},{"width":40,"place":"spilled","top":-203},{"width":28,"place":"spilled","top":-230},{"width":36,"place":"spilled","top":22},{"width":68,"place":"spilled","top":25},{"width":56,"place":"spilled","top":-391},{"width":44,"place":"spilled","top":-158},{"width":52,"place":"spilled","top":-374},{"width":32,"place":"spilled","top":-397},{"width":52,"place":"spilled","top":38},{"width":32,"place":"spilled","top":-106},{"width":64,"place":"spilled","top":-357},{"width":40,"place":"spilled","top":-453},{"width":24,"place":"spilled","top":-130},{"width":36,"place":"spilled","top":-176},{"width":60,"place":{"stacked":["near","base"]},"top":281},{"width":28,"place":{"stacked":["near",{"nested":20}]},"top":182},{"width":60,"place":"spilled","top":-21},{"width":44,"place":"spilled","top":-175}]},"lifts":[]},"take_backs_left":3,"history":[]}}
