// A field for a number of reads, which may be typed as 25M or in full.
import calls
import ../../share/reads
import ../../share/reads { SomeReads }

pub const hint = "Enter a number of reads, such as 25M or 12,500,000."

// It spells out what was typed, so that nobody asks for 25 reads when they mean 25 million.
pub view ReadsField(label: Str, edit text: Text, help: Str = "Write M for million.", ...input) {
  <div>
    <label>
      {label}
      <input name="reads" value={edit @text} autocomplete="off" aria-label={label} .../>
      <small>
        if reads.parse(@text) is some(count) {
          "{count.with_commas()} {if count == 1 { "read" } else { "reads" }}"
        } else {
          {help}
        }
      </small>
    </label>
  </div>
}

pub fn parse_some(text: Str) -> SomeReads? { SomeReads.of(try reads.parse(text)) }

// Reads a ReadsField's text, or else fails with a message for that field.
pub fn entered(text: Str) -> SomeReads {
  parse_some(text) else fail calls.invalid(hint, field: "reads")
}
