# Two sentences for a first session. Each line has a time, and the word that's spoken then.
1.0 Good
1.5 evening,
2.5 and
3.0 welcome
3.5 to
4.0 the
4.5 weather.
6.0 A
6.5 big
7.0 storm
7.5 is
8.0 coming
8.5 tonight.
