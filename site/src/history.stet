// A list of what technicians have changed, with who, when and why.
import locale

pub view History(title: Str, children: view(), are_moves: Bool = false) {
  <section>
    <h2>{title}</h2>
    <ul class="list corrections" class.moves={are_moves}>children()</ul>
  </section>
}

// Its children say what changed.
pub view HistoryEntry(reason: Str, by: Str, at: Moment, children: view()) {
  <li>
    <div>
      <strong>{reason}</strong>
      children()
      <small>"{by}, {locale.moment_date(at)}"</small>
    </div>
  </li>
}
