// Checks a packed file against its source, reading it just as the onboard unit will.
import ./image { Image, Section }
import ./inward { is_inward }
import ./source { Aircraft, Envelope, Table, Tank }

pub fn is_faithful(aircraft: Aircraft, file: Image) -> Bool {
  every name, envelope in aircraft.envelopes {
    file.find(:envelope, name) is some(section) and keeps_envelope(envelope, section)
  }
    and every name, table in aircraft.tables {
      file.find(:table, name) is some(section) and keeps_table(table, section)
    }
    and every name, tank in aircraft.tanks {
      file.find(:tank, name) is some(section) and keeps_tank(tank, section)
    }
}

pub fn keeps_envelope(envelope: Envelope, section: Section) -> Bool {
  is_inward(envelope.vertices, section.vertices())
}

pub fn keeps_table(table: Table, section: Section) -> Bool {
  section.tolerance() <= table.tolerance and every position, arm in table.arms {
    section.find_arm(position) is some(packed) and (packed - arm).abs() <= section.tolerance()
  }
}

pub fn keeps_tank(tank: Tank, section: Section) -> Bool {
  has_same_weights(tank, section)
    and section.tolerance() <= tank.tolerance
    and every at, level in tank.levels {
      (section.arm(at) - level.arm).abs() <= section.tolerance()
    }
}

pub fn has_same_weights(tank: Tank, section: Section) -> Bool {
  section.kind is :tank
    and section.row_count == tank.levels.size
    and every at, level in tank.levels { section.level_weight(at) == level.weight }
}
