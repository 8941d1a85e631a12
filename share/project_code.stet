// A project's code, which names it in the queue and on the sequencer's sample sheet.
pub fn code(number: Int) -> Text { "P{number}" }
