// A bar of reads that's divided by kind, and its legend. Both leave out a kind that has none.
import ./figures { Count, percent }

// Its color is the class "tone-" and `tone`, in style.css.
pub data Segment { key label: Text, tone: Literal, count: Int }

pub view SegmentBar(label: Str, segments: List<Segment>, whole: Int) {
  <div class="bar" role="img" aria-label={label}>
    for segment in segments if segment.count > 0 {
      <span class="tone-{segment.tone}" style.width="{percent(segment.count, whole)}%"></span>
    }
  </div>
}

pub view Legend(segments: List<Segment>) {
  <ul class="legend">
    for segment in segments if segment.count > 0 {
      <li><i class="tone-{segment.tone}"></i>"{segment.label} "<Count of={segment.count}/></li>
    }
  </ul>
}
