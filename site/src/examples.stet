// These were written to show the ways that people word a schedule. They aren't tested recipes.

pub table Example | title: Str                    | notes: Str {
  halos           | "Halo rings, in mixed scales" | halo_notes
  staircase       | "A cone 6 staircase"          | staircase_notes
  rows            | "A table from a handout"      | table_notes
}

const halo_notes = """
  Zinc crystalline with halos

  Climb at 180°F/hr to 220°F and hold 30 minutes to dry. Go 300°F/hr to 1100, carry on at 300°F/hr to 2000, then take it to 2340 over an hour and a half and soak for 10 minutes.

  Crash cool to 1100°C. Hold for 2 hours. Dip fast to 980, come back up to 1075 in 30 minutes and hold 1½ hours. Drop 40 degrees over half an hour and sit there for 45 minutes. For the last ring, dip fast to 960, reheat at 120°C/hr to 1050 and hold 30 minutes.

  Cool at 130°C/hr to 800, then switch off.
  """

const staircase_notes = """
  Cone 6 staircase

  Take 4 hours to 600°C, then 150°C an hour to 1120, then 60°C an hour to cone 6. Hold 15 minutes.

  Drop as fast as possible to 1090 and hold 1 hour. Go down 20 degrees in 10 minutes, rest 15 minutes [flexible]. Down another 20 in 10 minutes, rest 15 minutes [flexible]. Cool at 120/hr to 1030 and soak for 2-3 hours. Down 20 in 10 minutes, rest 15 minutes [flexible]. Then 120/hr to 980 and hold 45 minutes.

  Let it cool naturally.
  """

const table_notes = """
  Seg  Rate  Temp  Hold
  1.  250  1100F  0
  2.  350  2100  0
  3.  108  2300  0:10
  4.  9999  2010  1:30
  5.  9999  1850  0
  6.  9999  1980  1:15
  7.  150  1900  0:45
  """
