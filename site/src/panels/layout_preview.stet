// Shows a fresh layout: its figures, what it loses or leaves out, and its map.
import ../map/still { StillMap }
import ../rules/preview { Preview }
import ./layout_wording { layout_warnings, left_in_place_note, left_out_note, passed_over_note }

pub view LayoutPreview(preview: Preview) {
  Preview { now, after, .. } = preview

  <dl class="stats figures">
    <Change label="Linked pairs" now={now.linked_pairs} after={after.linked_pairs}/>
    <Change label="Problems" now={now.problems} after={after.problems}/>
  </dl>
  for warning in layout_warnings(now, after) { <p class="alert warning">{warning}</p> }
  if preview.left_in_place > 0 { <p class="left-in-place">{left_in_place_note(preview)}</p> }
  if not preview.left_out.is_empty() { <p class="left-out">{left_out_note(preview)}</p> }
  if preview.passed_over > 0 { <p class="passed-over">{passed_over_note(preview)}</p> }
  <StillMap trial={preview.laid_out} label="The map for draw {preview.draw}"/>
}

view Change(label: Str, now: Int, after: Int) {
  <div>
    <dt>{label}</dt>
    <dd>
      <span>{now.with_commas()}<small>" now,"</small></span>
      " "
      <span>{after.with_commas()}<small>" after"</small></span>
    </dd>
  </div>
}
