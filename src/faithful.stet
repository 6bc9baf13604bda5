// Checks a packed file against its source, reading it just as the onboard unit will.
import ./image { Image, Section }
import ./inward { is_inward }
import ./source { Aircraft, Envelope, Table }

pub fn is_faithful(aircraft: Aircraft, file: Image) -> Bool {
  every name, envelope in aircraft.envelopes {
    file.find(:envelope, name) is some(section) and keeps_envelope(envelope, section)
  }
    and every name, table in aircraft.tables {
      file.find(:table, name) is some(section) and keeps_table(table, section)
    }
}

pub fn keeps_envelope(envelope: Envelope, section: Section) -> Bool {
  is_inward(envelope.vertices, section.vertices())
}

pub fn keeps_table(table: Table, section: Section) -> Bool {
  section.tolerance() <= table.tolerance and every position, arm in table.arms {
    section.find_arm(position) is some(packed) and (packed - arm).abs() <= section.tolerance()
  }
}
