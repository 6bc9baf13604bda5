// The sources and plans that the commands are tested with.
import ./files { small_source }

pub const envelopes: Str = embed "../examples/envelopes.txt"
pub const tables: Str = embed "../examples/tables.txt"
pub const flight: Str = embed "../examples/flight.txt"
pub const tanks: Str = embed "../examples/tanks.txt"
pub const trip: Str = embed "../examples/trip.txt"
pub const stop: Str = embed "../examples/stop.txt"

pub const tanked = """
  aircraft NB-180
  envelope flight
  vertex 37230 18430
  vertex 37230 19180
  vertex 57900 19520
  vertex 78000 19310
  vertex 78000 18950
  vertex 53000 18430
  tank wings tolerance 0.5
  level 4000 18900
  level 8000 18300.5
  level 12480.5 18720
  table hold tolerance 5
  position fwd 10650
  position aft 24380
  tank aux tolerance 1 origin 20000
  level 6500 20130.3
  end
  """

// It's listed clockwise, has a position named `end`, and has comments after its end.
pub const trainer = """
  aircraft Trainer
  envelope normal
  vertex 680 889
  vertex 680 1201
  vertex 1157 1201
  vertex 1157 1041
  vertex 885 889
  table seats tolerance 0.5
  position end 1854
    end  # of revision 4

  # checked against the manual
  """

pub const seated = """
  aircraft Trainer
  envelope normal
    vertex 680 889
    vertex 885 889
    vertex 1157 1041
    vertex 1157 1201
    vertex 680 1201
  table seats tolerance 0.5
    position front 940
    position rear 1854
  table hold tolerance 0.5
    position aft 2413
  table kit tolerance 0
    position raft 2400
  tank wings tolerance 0.5
    level 60 1180
    level 144 1219
  end
  """

pub const trainer_limits = """
  aircraft Trainer
  envelope normal
    vertex 680 889
    vertex 885 889
    vertex 1157 1041
    vertex 1157 1201
    vertex 680 1201
  end

  """

// Its lines end with CR LF, and its tank comes before the table whose name it shares.
pub const trainer_arms: Text = """
  aircraft Trainer
  tank aux tolerance 0.5
    level 60 1180
    level 144 1219
  table aux tolerance 0.5
    position front 940
    position rear 1854
  end

  """.replace("\n", "\r\n")

// What `compare` prints for those two.
pub const trainer_shifts = """
  envelope normal: inside the original
  original kg  packed kg  shift kg  original mm  packed mm  shift mm
      680.000    680.064    +0.064      889.000    889.088    +0.088
      680.000    680.064    +0.064     1201.000   1200.896    -0.104
     1157.000   1156.992    -0.008     1201.000   1200.896    -0.104
     1157.000   1156.992    -0.008     1041.000   1041.000     0.000
      885.000    884.992    -0.008      889.000    889.088    +0.088

  table aux: within the recorded tolerance of 0.5 mm
  position  original mm  packed mm  shift mm
  front         940.000    940.032    +0.032
  rear         1854.000   1853.952    -0.048

  tank aux: within the recorded tolerance of 0.5 mm
  level kg  original mm  packed mm  shift mm
    60.000     1180.000   1180.000     0.000
   144.000     1219.000   1218.992    -0.008

  """

// Positions that share a table, a name or an arm are still different positions.
pub const twins = """
  aircraft X
  envelope e
  vertex 1 0
  vertex 1 9
  vertex 9 5
  table t tolerance 0
  position a 5
  position b 5
  table u tolerance 0
  position a 5
  end
  """

// Each test's machine starts with these files.
pub fn all() -> List<(Str, [u8])> {
  [
    ("envelopes", envelopes),
    ("tables", tables),
    ("tanks", tanks),
    ("flight", flight),
    ("trip", trip),
    ("stop", stop),
    ("small", small_source),
    ("tanked", tanked),
    ("trainer", trainer),
    ("seated", seated),
    ("limits", trainer_limits),
    ("arms", trainer_arms),
    ("twins", twins),
  ]
}
