// Turns a packed file back into source text.
import ./amount { short }
import ./image { Image, Section }
import ./packer
import ./source

// The file opens, but something else wrote it: its polygon crosses itself, say, or a name repeats.
pub type NotRepackable {}

// Every float prints exactly, and the origins are spelled out, so each value lands on the float
// that it came from when it's packed again.
pub fn unpack(file: Image) -> Text fails NotRepackable {
  claim if succeeds { packer.pack(source.parse(result)) == file.bytes }

  var text = "aircraft {file.aircraft().utf8_lossy()}\n"
  for section in file.sections() {
    match section.kind {
      :envelope => add_envelope(edit text, section)
      :table => add_table(edit text, section)
      :tank => add_tank(edit text, section)
    }
  }

  text.add("end\n")
  repacked = packer.pack(source.parse(text)) catch _ { fail NotRepackable {} }
  if repacked != file.bytes { fail NotRepackable {} }
  text
}

fn add_envelope(edit text: Text, section: Section) {
  origin = section.origin()
  text.add("\nenvelope {section.name().utf8_lossy()}")
  text.add(" origin {short(origin.weight)} {short(origin.arm)}\n")
  for vertex in section.vertices() {
    text.add("  vertex {short(vertex.weight)} {short(vertex.arm)}\n")
  }
}

fn add_table(edit text: Text, section: Section) {
  add_heading(edit text, section)
  for at in 0..section.row_count {
    text.add("  position {section.position(at).utf8_lossy()} {short(section.arm(at))}\n")
  }
}

fn add_tank(edit text: Text, section: Section) {
  add_heading(edit text, section)
  for at in 0..section.row_count {
    text.add("  level {short(section.level_weight(at))} {short(section.arm(at))}\n")
  }
}

fn add_heading(edit text: Text, section: Section) {
  text.add("\n{section.kind.name} {section.name().utf8_lossy()}")
  text.add(" tolerance {short(section.tolerance())} origin {short(section.origin_arm())}\n")
}
