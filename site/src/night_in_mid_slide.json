{"play":{"game":{"occasion":{"night":1},"order":[{"width":60,"tilt":0},{"width":44,"tilt":0},{"width":32,"tilt":0},{"width":68,"tilt":0},{"width":52,"tilt":0},{"width":52,"tilt":0},{"width":36,"tilt":0},{"width":24,"tilt":0},{"width":64,"tilt":0},{"width":40,"tilt":0},{"width":56,"tilt":0},{"width":28,"tilt":0},{"width":68,"tilt":0},{"width":48,"tilt":0},{"width":60,"tilt":0},{"width":36,"tilt":0},{"width":44,"tilt":0},{"width":64,"tilt":0},{"width":28,"tilt":0},{"width":56,"tilt":0},{"width":32,"tilt":0},{"width":48,"tilt":0},{"width":40,"tilt":0},{"width":24,"tilt":0}],"phase":"aiming","world":{"bodies":[{"basin":{"width":60,"center":{"x":152.76037319419123,"y":64.25999875438843},"angle":-4.434606916710082e-9,"is_taken":false},"velocity":{"x":8.950069922638674e-11,"y":6.183507174543284e-10},"spin":-1.4297237413109048e-11},{"basin":{"width":44,"center":{"x":137.1513721019458,"y":72.59885988214835},"angle":-0.7468350271201352,"is_taken":false},"velocity":{"x":0.45501552953437485,"y":-0.1157821106897772},"spin":0.017294952892464487}],"pushes":[[[0,1,2],{"apart":0,"sideways":0}],[[0,1,3],{"apart":27.59741266019604,"sideways":4.691560152233327}],[[0,1,-14],{"apart":0,"sideways":0}],[[0,1,-22],{"apart":86.27763486963667,"sideways":14.667197927838235}],[[0,1,-28],{"apart":0,"sideways":0}],[[0,2,13],{"apart":177.47768098612502,"sideways":-23.533835298443606}],[[0,2,19],{"apart":82.0714091822474,"sideways":22.894747727878638}]],"still_ticks":60},"survey":{"findings":[{"width":60,"place":{"stacked":["near","base"]},"top":198},{"width":44,"place":{"stacked":["near","perched"]},"top":373}]},"loads":[],"trips_left":4,"pick_offs_made":0,"is_closing":false,"before_porter":{"findings":[]},"lifts":[]},"take_backs_left":3,"history":[{"game":{"occasion":{"night":1},"order":[{"width":60,"tilt":0},{"width":44,"tilt":0},{"width":32,"tilt":0},{"width":68,"tilt":0},{"width":52,"tilt":0},{"width":52,"tilt":0},{"width":36,"tilt":0},{"width":24,"tilt":0},{"width":64,"tilt":0},{"width":40,"tilt":0},{"width":56,"tilt":0},{"width":28,"tilt":0},{"width":68,"tilt":0},{"width":48,"tilt":0},{"width":60,"tilt":0},{"width":36,"tilt":0},{"width":44,"tilt":0},{"width":64,"tilt":0},{"width":28,"tilt":0},{"width":56,"tilt":0},{"width":32,"tilt":0},{"width":48,"tilt":0},{"width":40,"tilt":0},{"width":24,"tilt":0}],"phase":"aiming","world":{"bodies":[],"pushes":[],"still_ticks":60},"survey":{"findings":[]},"loads":[],"trips_left":4,"pick_offs_made":0,"is_closing":false,"before_porter":{"findings":[]},"lifts":[]},"aim":{"reach":152,"arc":190,"spin":0}},{"game":{"occasion":{"night":1},"order":[{"width":60,"tilt":0},{"width":44,"tilt":0},{"width":32,"tilt":0},{"width":68,"tilt":0},{"width":52,"tilt":0},{"width":52,"tilt":0},{"width":36,"tilt":0},{"width":24,"tilt":0},{"width":64,"tilt":0},{"width":40,"tilt":0},{"width":56,"tilt":0},{"width":28,"tilt":0},{"width":68,"tilt":0},{"width":48,"tilt":0},{"width":60,"tilt":0},{"width":36,"tilt":0},{"width":44,"tilt":0},{"width":64,"tilt":0},{"width":28,"tilt":0},{"width":56,"tilt":0},{"width":32,"tilt":0},{"width":48,"tilt":0},{"width":40,"tilt":0},{"width":24,"tilt":0}],"phase":"aiming","world":{"bodies":[{"basin":{"width":60,"center":{"x":152.7082401815719,"y":64.25999998251852},"angle":-9.711932647810515e-10,"is_taken":false},"velocity":{"x":-3.700743415417188e-18,"y":0},"spin":-1.005497123082341e-18}],"pushes":[[[0,1,13],{"apart":74.91666663229668,"sideways":-25.329377365049957}],[[0,1,19],{"apart":74.91666670103666,"sideways":25.32937736504996}]],"still_ticks":60},"survey":{"findings":[{"width":60,"place":{"stacked":["near","base"]},"top":198}]},"loads":[],"trips_left":4,"pick_offs_made":0,"is_closing":false,"before_porter":{"findings":[]},"lifts":[]},"aim":{"reach":133,"arc":190,"spin":0}}]}}
