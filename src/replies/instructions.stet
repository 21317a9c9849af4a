// Tells the player how to play: the welcome, and the answer to `help`.
pub const welcome = """
  KEEP OFF THE GRASS

  You are the new park keeper. The garden competition is in five years, and the
  last keeper's paths go everywhere except where people want to go.
  Type help for the orders, or next to watch a month go by.
  """

pub const help = """
  pave SQUARES        lay slabs, which never wear
  hedge SQUARES       plant hedges, which nobody can cross
  bench SQUARES       set benches, which keep picnickers off the lawn. A bench
                      seats one person a day, and people pick any free one
                      within reach, however far off.
  bed SQUARES         plant flower beds, which grown-ups walk around only while
                      they're in flower
  lift SQUARES        put things back in the shed, to use again
                      SQUARES are like f7, or lines like f7-k7 or f7-k7-m9
  undo [SQUARES]      put every square, or just these, back as this month began
  next [N]            let a month go by, or N months
  map                 the park today
  map wet             the park as it would be after rain
  paths [WHO] [all]   where people walked last month, or in all your time
  follow WHO [N]      the route of last month's first such visitor, or the Nth
                      WHO is commuters, joggers or children
  survey [wet] [WHO or N]
                      where people would walk on dry or soaked ground, and what
                      this month's orders change. N is a number from errands
  errands             who is going where, and what the town has planned
  judges              the marks that you would get, and what they are for
  quit                hand in your keys

  Gates: Sc School, St Station, Ca Canal, Ma Market, Ch Chapel, Te Terrace.
  Landmarks: Fo fountain, Ba bandstand, Pl playground, Ki kiosk.
  They must all stay within reach of each other.
  """
