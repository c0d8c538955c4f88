import fields
import icons { Icon }
import extra/data_table
import ../rules/conversion { Plan }
import ../rules/places { program_for_step }
import ../rules/scales { Scale }
import ../rules/segments { Segment, start_of }
import ../wording

pub data Line {
  number: Text,
  rise: Int,
  speed: Text,
  target: Text,
  hold: Text,
  is_protected: Bool,
  note: Text = "",
}

pub Line is fields.Fields

pub fn lines_for(segments: [Segment], scale: Scale) -> List<Line> {
  List.filled_by(segments.size, index => {
    segment = segments[index]
    Line {
      number: "{index + 1}",
      rise: segment.target - start_of(segments, index, scale.room),
      speed: wording.speed(segment.speed, scale),
      target: wording.degrees(segment.target, scale),
      hold: if segment.hold == 0 { "–" } else { wording.duration(segment.hold) },
      is_protected: segment.is_protected,
    }
  })
}

// Draws a table for each program. There's a line for each of the `segments`, fitted or not.
pub view ProgramTables(
  plan: Plan,
  segments: [Segment],
  lines: List<Line>,
  label: Str,
  note_title: Str,
) {
  is_spread = plan.programs.size > 1

  <div class="programs" class.spread={is_spread}>
    for program in 0..plan.programs.size {
      title = "Program {program + 1}"
      <div>
        if is_spread { <h3>{title}</h3> }
        <SegmentTable
          lines={lines_in(program, plan, segments, lines)}
          label={if is_spread { title } else { label }}
          number_title="Seg."
          note_title={note_title}
        />
      </div>
    }
  </div>
}

// Picks out one program's lines, and counts them from 1.
fn lines_in(program: Int, plan: Plan, segments: [Segment], lines: [Line]) -> List<Line> {
  var own = List<Line>()
  for index, line in lines {
    if program_for_step(plan, segments[index].first_step) != program { continue }
    own.push(Line { ..line, number: "{own.size + 1}" })
  }

  own
}

// A firing's order is its meaning, so none of the columns sort.
pub view SegmentTable(lines: List<Line>, label: Str, number_title: Str, note_title: Str) {
  live columns = [
    data_table.column("number", number_title, sortable: false),
    data_table.column("speed", "Speed", sortable: false),
    data_table.column("target", "To", sortable: false),
    data_table.column("hold", "Hold", sortable: false),
    data_table.column("note", note_title, sortable: false, cell_class: "wrap"),
  ]
  live table = data_table.table(lines, line => line.number, @columns, data_table.Query {
    page_size: lines.size,
  })

  <data_table.Table table={@table} label={label} cards={false} class="segments">
    view cell(line, field) {
      match field {
        "speed" => {
          <span class="speed" class.falls={line.rise < 0}>
            <Icon
              name={
                if line.rise > 0 {
                  icons.move_up_right
                } else if line.rise < 0 {
                  icons.move_down_right
                } else {
                  icons.move_right
                }
              }
            />
            {line.speed}
          </span>
        }
        "hold" if line.is_protected => {
          <span class="protected">
            <span class="lock-icon" role="img" aria-label="Protected">
              <Icon name={icons.lock}/>
            </span>
            {line.hold}
          </span>
        }
        else => "{@table.cell_text(line, field)}"
      }
    }
  </data_table.Table>
}
