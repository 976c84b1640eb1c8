// A point's name where there's little room. Only the given name is ever shortened.
import ../rules/point_name { PointName }

pub view ShortName(name: PointName, prefix: Str = "") {
  if name.added is some(added) {
    <span class="given">"{prefix}{name.given},"</span> " " <span class="added">{added}</span>
  } else {
    <span class="given">"{prefix}{name.given}"</span>
  }
}
