# A short weather forecast. Each line has a time, and the word that's spoken then.
0:01.00 Good
0:01.44 evening,
0:02.40 and
0:02.79 welcome
0:03.39 to
0:03.72 the
0:04.11 weather.
0:05.67 A
0:05.94 very
0:06.38 big
0:06.77 storm
0:07.26 is
0:07.59 moving
0:08.14 in
0:08.47 from
0:08.91 the
0:09.30 west
0:09.74 tonight.
0:11.30 It
0:11.63 should
0:12.18 reach
0:12.67 the
0:13.06 coast
0:13.55 by
0:13.88 nine
0:14.32 o'clock,
0:15.28 and
0:15.67 it
0:16.00 will
0:16.44 bring
0:16.93 heavy
0:17.43 rain
0:17.87 with
0:18.31 it.
0:19.59 Winds
0:20.09 could
0:20.58 gust
0:21.02 to
0:21.35 sixty
0:21.85 miles
0:22.34 an
0:22.67 hour
0:23.11 on
0:23.44 the
0:23.83 hills.
0:25.28 If
0:25.61 you
0:25.99 live
0:26.43 near
0:26.87 the
0:27.26 river,
0:28.11 please
0:28.66 move
0:29.10 your
0:29.54 car
0:29.92 to
0:30.25 higher
0:30.80 ground.
0:32.31 The
0:32.69 ferry
0:33.19 has
0:33.57 been
0:34.01 canceled
0:34.67 until
0:35.17 noon
0:35.61 tomorrow.
0:37.22 Schools
0:37.83 will
0:38.27 open
0:38.70 at
0:39.03 the
0:39.42 usual
0:39.91 time.
0:41.31 By
0:41.64 Friday
0:42.19 the
0:42.57 worst
0:43.07 will
0:43.51 be
0:43.84 over,
0:44.63 and
0:45.02 the
0:45.40 weekend
0:46.01 looks
0:46.50 dry
0:46.89 and
0:47.27 bright.
0:48.78 That's
0:49.33 all
0:49.71 from
0:50.15 me.
0:51.44 Have
0:51.88 a
0:52.15 safe
0:52.59 night.
