Covers 2027-01-07T06:00Z to 2027-01-17T00:00Z, 39.00N to 51.00N, 75.00W east to 4.50W.
start              end                 south   north     west     east  from  max wind  max waves
2027-01-07T06:00Z  2027-01-07T15:00Z  39.00N  51.00N   75.00W   64.00W     W     16 kt      1.6 m
2027-01-07T15:00Z  2027-01-08T00:00Z  39.00N  51.00N   75.00W   64.00W   WSW     22 kt      2.2 m
2027-01-08T00:00Z  2027-01-08T09:00Z  39.00N  51.00N   75.00W   68.50W     W     28 kt      3.0 m
2027-01-08T00:00Z  2027-01-08T09:00Z  39.00N  51.00N   68.50W   64.00W   WSW     26 kt      2.6 m
2027-01-08T09:00Z  2027-01-08T15:00Z  39.00N  51.00N   75.00W   64.00W     W     32 kt      3.6 m
2027-01-08T15:00Z  2027-01-09T00:00Z  39.00N  51.00N   75.00W   64.00W   WNW     40 kt      4.8 m
2027-01-09T00:00Z  2027-01-09T15:00Z  39.00N  51.00N   75.00W   64.00W   WNW     46 kt      6.4 m
2027-01-07T06:00Z  2027-01-09T00:00Z  39.00N  40.50N   64.00W   47.50W     W     40 kt      4.6 m
2027-01-07T06:00Z  2027-01-09T00:00Z  40.50N  51.00N   64.00W   47.50W   WSW     38 kt      4.6 m
2027-01-09T00:00Z  2027-01-09T06:00Z  39.00N  42.00N   64.00W   47.50W     W     44 kt      6.0 m
2027-01-09T00:00Z  2027-01-09T06:00Z  42.00N  51.00N   64.00W   47.50W     W     40 kt      5.2 m
2027-01-07T06:00Z  2027-01-09T06:00Z  39.00N  51.00N   47.50W   31.00W   WNW     48 kt      6.8 m
2027-01-09T06:00Z  2027-01-09T09:00Z  39.00N  51.00N   64.00W   31.00W   WNW     48 kt      6.6 m
2027-01-09T09:00Z  2027-01-09T12:00Z  39.00N  51.00N   64.00W   31.00W   WNW     50 kt      7.2 m
2027-01-09T12:00Z  2027-01-09T15:00Z  39.00N  51.00N   64.00W   31.00W   WNW     52 kt      7.8 m
2027-01-09T15:00Z  2027-01-12T09:00Z  39.00N  51.00N   75.00W   58.50W    NW     56 kt      9.0 m
2027-01-09T15:00Z  2027-01-12T09:00Z  39.00N  51.00N   58.50W   57.00W   WNW     58 kt      9.6 m
2027-01-09T15:00Z  2027-01-12T09:00Z  39.00N  51.00N   57.00W   56.00W   WNW     60 kt     10.0 m
2027-01-09T15:00Z  2027-01-10T00:00Z  39.00N  51.00N   56.00W   53.00W     W     60 kt      9.8 m
2027-01-10T00:00Z  2027-01-10T15:00Z  39.00N  51.00N   56.00W   54.00W   WNW     62 kt     10.8 m
2027-01-10T00:00Z  2027-01-10T15:00Z  39.00N  51.00N   54.00W   53.00W   WNW     64 kt     11.2 m
2027-01-10T15:00Z  2027-01-12T09:00Z  39.00N  42.00N   56.00W   53.00W   WNW     54 kt      8.6 m
2027-01-10T15:00Z  2027-01-12T09:00Z  42.00N  51.00N   56.00W   53.00W    NW     60 kt     10.0 m
2027-01-09T15:00Z  2027-01-10T09:00Z  39.00N  45.00N   53.00W   49.00W   WNW     64 kt     11.4 m
2027-01-10T09:00Z  2027-01-11T03:00Z  39.00N  41.00N   53.00W   49.00W   WNW     62 kt     10.4 m
2027-01-10T09:00Z  2027-01-10T21:00Z  41.00N  45.00N   53.00W   51.00W   WNW     66 kt     11.8 m
2027-01-10T21:00Z  2027-01-11T03:00Z  41.00N  45.00N   53.00W   51.00W   WNW     58 kt      9.6 m
2027-01-10T09:00Z  2027-01-11T00:00Z  41.00N  45.00N   51.00W   49.00W   WNW     66 kt     12.2 m
2027-01-11T00:00Z  2027-01-11T03:00Z  41.00N  45.00N   51.00W   49.00W   WNW     60 kt     10.2 m
2027-01-11T03:00Z  2027-01-11T15:00Z  39.00N  42.50N   53.00W   49.00W   WNW     48 kt      7.0 m
2027-01-11T03:00Z  2027-01-11T15:00Z  42.50N  45.00N   53.00W   49.00W   WNW     54 kt      8.6 m
2027-01-09T15:00Z  2027-01-10T15:00Z  39.00N  45.00N   49.00W   42.00W     W     66 kt     12.2 m
2027-01-10T15:00Z  2027-01-11T03:00Z  39.00N  42.00N   49.00W   42.00W   WNW     66 kt     12.0 m
2027-01-11T03:00Z  2027-01-11T15:00Z  39.00N  42.00N   49.00W   42.00W   WNW     62 kt     10.8 m
2027-01-10T15:00Z  2027-01-11T06:00Z  42.00N  45.00N   49.00W   47.00W   WNW     68 kt     12.4 m
2027-01-10T15:00Z  2027-01-11T06:00Z  42.00N  45.00N   47.00W   45.50W   WNW     68 kt     12.6 m
2027-01-11T06:00Z  2027-01-11T12:00Z  42.00N  45.00N   49.00W   47.00W   WNW     56 kt      9.2 m
2027-01-11T06:00Z  2027-01-11T12:00Z  42.00N  45.00N   47.00W   45.50W   WNW     62 kt     10.8 m
2027-01-10T15:00Z  2027-01-11T12:00Z  42.00N  45.00N   45.50W   42.00W   WNW     68 kt     12.6 m
2027-01-11T12:00Z  2027-01-11T15:00Z  42.00N  45.00N   49.00W   45.50W   WNW     50 kt      7.4 m
2027-01-11T12:00Z  2027-01-11T15:00Z  42.00N  45.00N   45.50W   42.00W   WNW     62 kt     10.8 m
2027-01-11T15:00Z  2027-01-11T18:00Z  39.00N  45.00N   53.00W   45.00W     W     44 kt      6.4 m
2027-01-11T18:00Z  2027-01-12T09:00Z  39.00N  45.00N   53.00W   45.00W     W     38 kt      5.4 m
2027-01-11T15:00Z  2027-01-11T21:00Z  39.00N  45.00N   45.00W   42.00W   WNW     58 kt      9.4 m
2027-01-11T21:00Z  2027-01-12T09:00Z  39.00N  45.00N   45.00W   42.00W     W     44 kt      6.4 m
2027-01-09T15:00Z  2027-01-11T15:00Z  39.00N  45.00N   42.00W   31.00W   WNW     68 kt     12.4 m
2027-01-11T15:00Z  2027-01-12T00:00Z  39.00N  45.00N   42.00W   31.00W   WNW     64 kt     11.4 m
2027-01-12T00:00Z  2027-01-12T09:00Z  39.00N  45.00N   42.00W   31.00W     W     60 kt     10.0 m
2027-01-09T15:00Z  2027-01-12T00:00Z  45.00N  51.00N   53.00W   42.00W   WNW     62 kt     10.6 m
2027-01-12T00:00Z  2027-01-12T09:00Z  45.00N  51.00N   53.00W   42.00W     W     40 kt      5.6 m
2027-01-09T15:00Z  2027-01-12T00:00Z  45.00N  51.00N   42.00W   31.00W   WNW     62 kt     10.8 m
2027-01-12T00:00Z  2027-01-12T09:00Z  45.00N  51.00N   42.00W   40.00W   WNW     46 kt      6.8 m
2027-01-12T00:00Z  2027-01-12T09:00Z  45.00N  51.00N   40.00W   38.00W   WNW     54 kt      8.4 m
2027-01-12T00:00Z  2027-01-12T09:00Z  45.00N  51.00N   38.00W   31.00W     W     60 kt     10.0 m
2027-01-12T09:00Z  2027-01-12T21:00Z  39.00N  45.00N   75.00W   36.50W     W     50 kt      7.0 m
2027-01-12T09:00Z  2027-01-12T21:00Z  45.00N  46.50N   75.00W   36.50W     W     46 kt      6.4 m
2027-01-12T09:00Z  2027-01-12T21:00Z  46.50N  51.00N   75.00W   36.50W     W     40 kt      5.6 m
2027-01-12T21:00Z  2027-01-17T00:00Z  39.00N  51.00N   75.00W   56.00W   WNW     48 kt      6.6 m
2027-01-12T21:00Z  2027-01-17T00:00Z  39.00N  51.00N   56.00W   39.00W   WNW     50 kt      7.4 m
2027-01-12T21:00Z  2027-01-17T00:00Z  39.00N  51.00N   39.00W   36.50W   WNW     52 kt      8.0 m
2027-01-12T09:00Z  2027-01-17T00:00Z  39.00N  46.50N   36.50W   34.50W     W     54 kt      8.6 m
2027-01-12T09:00Z  2027-01-17T00:00Z  39.00N  46.50N   34.50W   31.00W   WNW     58 kt      9.4 m
2027-01-12T09:00Z  2027-01-13T12:00Z  46.50N  47.50N   36.50W   33.50W     W     48 kt      7.2 m
2027-01-12T09:00Z  2027-01-13T12:00Z  46.50N  47.50N   33.50W   31.00W     W     52 kt      7.8 m
2027-01-12T09:00Z  2027-01-13T12:00Z  47.50N  51.00N   36.50W   31.00W     W     44 kt      6.2 m
2027-01-13T12:00Z  2027-01-14T09:00Z  46.50N  51.00N   36.50W   32.50W    NW     54 kt      8.4 m
2027-01-13T12:00Z  2027-01-14T09:00Z  46.50N  51.00N   32.50W   31.00W   WNW     56 kt      8.6 m
2027-01-14T09:00Z  2027-01-17T00:00Z  46.50N  51.00N   36.50W   31.00W    NW     52 kt      7.8 m
2027-01-07T06:00Z  2027-01-17T00:00Z  39.00N  48.00N   31.00W   30.50W   WNW     58 kt      9.4 m
2027-01-07T06:00Z  2027-01-14T12:00Z  39.00N  48.00N   30.50W   29.50W     -   unknown      9.6 m
2027-01-14T12:00Z  2027-01-17T00:00Z  39.00N  48.00N   30.50W   29.50W     -   unknown      7.8 m
2027-01-07T06:00Z  2027-01-17T00:00Z  39.00N  46.50N   29.50W   18.00W     W     60 kt      9.8 m
2027-01-07T06:00Z  2027-01-12T03:00Z  46.50N  48.00N   29.50W   18.00W   WSW     58 kt      9.0 m
2027-01-12T03:00Z  2027-01-15T03:00Z  46.50N  47.50N   29.50W   18.00W   WNW     58 kt      9.2 m
2027-01-12T03:00Z  2027-01-15T03:00Z  47.50N  48.00N   29.50W   18.00W     W     56 kt      8.6 m
2027-01-15T03:00Z  2027-01-17T00:00Z  46.50N  48.00N   29.50W   18.00W    NW     50 kt      7.2 m
2027-01-07T06:00Z  2027-01-12T03:00Z  48.00N  51.00N   31.00W   18.00W   WSW     56 kt      8.8 m
2027-01-12T03:00Z  2027-01-13T09:00Z  48.00N  51.00N   31.00W   24.50W   WSW     54 kt      8.0 m
2027-01-13T09:00Z  2027-01-14T00:00Z  48.00N  49.00N   31.00W   24.50W   WSW     48 kt      7.2 m
2027-01-13T09:00Z  2027-01-14T00:00Z  49.00N  51.00N   31.00W   24.50W    SW     42 kt      5.8 m
2027-01-14T00:00Z  2027-01-14T18:00Z  48.00N  51.00N   31.00W   24.50W    NW     52 kt      8.0 m
2027-01-12T03:00Z  2027-01-14T18:00Z  48.00N  49.00N   24.50W   18.00W   WSW     54 kt      8.2 m
2027-01-12T03:00Z  2027-01-13T09:00Z  49.00N  51.00N   24.50W   18.00W   SSW     50 kt      7.0 m
2027-01-13T09:00Z  2027-01-14T18:00Z  49.00N  51.00N   24.50W   20.50W   WSW     48 kt      7.0 m
2027-01-13T09:00Z  2027-01-14T18:00Z  49.00N  51.00N   20.50W   18.00W   WSW     50 kt      7.2 m
2027-01-14T18:00Z  2027-01-15T09:00Z  48.00N  48.50N   31.00W   18.00W   WNW     52 kt      7.8 m
2027-01-14T18:00Z  2027-01-15T00:00Z  48.50N  51.00N   31.00W   18.00W    NW     50 kt      7.4 m
2027-01-15T00:00Z  2027-01-15T09:00Z  48.50N  51.00N   31.00W   18.00W    NW     48 kt      7.0 m
2027-01-15T09:00Z  2027-01-15T18:00Z  48.00N  51.00N   31.00W   21.50W    NW     40 kt      5.2 m
2027-01-15T09:00Z  2027-01-15T18:00Z  48.00N  51.00N   21.50W   18.00W    NW     44 kt      6.0 m
2027-01-15T18:00Z  2027-01-16T03:00Z  48.00N  51.00N   31.00W   18.00W    NW     34 kt      4.0 m
2027-01-16T03:00Z  2027-01-17T00:00Z  48.00N  51.00N   31.00W   18.00W   WNW     24 kt      2.8 m
2027-01-07T06:00Z  2027-01-15T18:00Z  39.00N  48.00N   18.00W   11.50W   WSW     56 kt      8.8 m
2027-01-07T06:00Z  2027-01-15T18:00Z  48.00N  48.50N   18.00W   11.50W     W     54 kt      8.2 m
2027-01-07T06:00Z  2027-01-15T18:00Z  48.50N  49.50N   18.00W   11.50W     W     52 kt      7.8 m
2027-01-15T18:00Z  2027-01-16T09:00Z  39.00N  49.50N   18.00W   11.50W   WNW     40 kt      5.0 m
2027-01-16T09:00Z  2027-01-17T00:00Z  39.00N  49.50N   18.00W   11.50W   WNW     26 kt      2.6 m
2027-01-07T06:00Z  2027-01-17T00:00Z  39.00N  49.50N   11.50W   10.50W   WNW     50 kt      7.0 m
2027-01-07T06:00Z  2027-01-17T00:00Z  39.00N  49.50N   10.50W    9.00W   WNW     48 kt    unknown
2027-01-07T06:00Z  2027-01-15T18:00Z  39.00N  49.50N    9.00W    4.50W   WSW     46 kt      6.2 m
2027-01-15T18:00Z  2027-01-17T00:00Z  39.00N  49.50N    9.00W    4.50W   WNW     42 kt      5.0 m
2027-01-07T06:00Z  2027-01-11T12:00Z  49.50N  51.00N   18.00W    4.50W   WSW     48 kt      6.4 m
2027-01-11T12:00Z  2027-01-15T03:00Z  49.50N  51.00N   18.00W    4.50W   WSW     50 kt      7.0 m
2027-01-15T03:00Z  2027-01-15T18:00Z  49.50N  51.00N   18.00W    4.50W     W     46 kt      6.2 m
2027-01-15T18:00Z  2027-01-16T00:00Z  49.50N  51.00N   18.00W    4.50W   WNW     40 kt      4.8 m
2027-01-16T00:00Z  2027-01-16T09:00Z  49.50N  51.00N   18.00W    4.50W   WNW     36 kt      4.0 m
2027-01-16T09:00Z  2027-01-16T15:00Z  49.50N  51.00N   18.00W    4.50W   WNW     30 kt      3.2 m
2027-01-16T15:00Z  2027-01-17T00:00Z  49.50N  51.00N   18.00W    4.50W   WNW     26 kt      2.6 m
