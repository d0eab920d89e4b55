expect note_of(6000) == :c and note_of(6900) == :a and note_of(4500) == :a
expect note_of(6049) == :c and note_of(6050) == :c_sharp and note_of(5950) == :c

expect interval(6000, 6200) == 200 and interval(6200, 6000) == -200
expect interval(4800, 7100) == -100 and interval(7100, 4800) == 100
expect interval(4800, 7200) == 0

expect slide(6000, 6100, 30) == 6030 and slide(6000, 5990, 30) == 5990

expect hertz(6900) == 440.0 and hertz(5700) == 220.0
expect hertz(6000).is_near(261.63, 0.01)
