// Small things that several screens draw.
import ../../share/reads

// A short count, which shows in full when it's pointed at.
pub view Count(of: Int) {
  <span class="number" title="{of.with_commas()} reads">{reads.short(of)}</span>
}

// One figure in a `<dl class="stats">`.
pub view ReadsStat(label: Str, count: Int) {
  <div>
    <dt>{label}</dt>
    <dd>{reads.short(count)}</dd>
    <dd>"{count.with_commas()} reads"</dd>
  </div>
}

pub view ProjectName(code: Str, name: Str) {
  <span class="code">{code}</span>" {name}"
}

pub fn percent(part: Int, whole: Int) -> F64 {
  if whole <= 0 { 0.0 } else { F64(part) * 100.0 / F64(whole) }
}
