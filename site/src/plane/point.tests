const ground = Segment { from: Point(0.0, 0.0), to: Point(4.0, 0.0) }

expect ground.distance_to(Point(1.0, 2.0)) == 2.0
expect ground.distance_to(Point(7.0, 4.0)) == 5.0
expect ground.crossing(Segment { from: Point(1.0, -1.0), to: Point(1.0, 1.0) }) == 0.25
expect ground.crossing(Segment { from: Point(4.0, 0.0), to: Point(1.0, 1.0) }) is none
expect ground.crossing(Segment { from: Point(5.0, -1.0), to: Point(5.0, 1.0) }) is none
expect Point(3.0, 4.0) * Point(0.0, 1.0) == Point(3.0, 4.0).turned()
expect Point(6.0, 8.0).limited_to(5.0) == Point(3.0, 4.0)
