import fields
import icons { Icon }
import extra/data_table
import ../rules/scales { Scale }
import ../rules/segments { Segment, start_of }
import ../wording

pub data Line {
  number: Text,
  rise: Int,
  speed: Text,
  target: Text,
  hold: Text,
  is_protected: Bool,
  note: Text = "",
}

pub Line is fields.Fields

pub fn lines_for(segments: [Segment], scale: Scale) -> List<Line> {
  List.filled_by(segments.size, index => {
    segment = segments[index]
    Line {
      number: "{index + 1}",
      rise: segment.target - start_of(segments, index, scale.room),
      speed: wording.speed(segment.speed, scale),
      target: wording.degrees(segment.target, scale),
      hold: if segment.hold == 0 { "–" } else { wording.duration(segment.hold) },
      is_protected: segment.is_protected,
    }
  })
}

// A firing's order is its meaning, so none of the columns sort.
pub view SegmentTable(lines: List<Line>, label: Str, number_title: Str, note_title: Str) {
  live columns = [
    data_table.column("number", number_title, sortable: false),
    data_table.column("speed", "Speed", sortable: false),
    data_table.column("target", "To", sortable: false),
    data_table.column("hold", "Hold", sortable: false),
    data_table.column("note", note_title, sortable: false, cell_class: "wrap"),
  ]
  live table = data_table.table(lines, line => line.number, @columns, data_table.Query {
    page_size: lines.size,
  })

  <data_table.Table table={@table} label={label} cards={false} class="segments">
    view cell(line, field) {
      match field {
        "speed" => {
          <span class="speed" class.falls={line.rise < 0}>
            <Icon
              name={
                if line.rise > 0 {
                  icons.move_up_right
                } else if line.rise < 0 {
                  icons.move_down_right
                } else {
                  icons.move_right
                }
              }
            />
            {line.speed}
          </span>
        }
        "hold" if line.is_protected => {
          <span class="protected">
            <span class="lock-icon" role="img" aria-label="Protected">
              <Icon name={icons.lock}/>
            </span>
            {line.hold}
          </span>
        }
        else => "{@table.cell_text(line, field)}"
      }
    }
  </data_table.Table>
}
