// Small views that several screens use.
import icons { Icon }
import ../../share/kinds { Kind }
import ../../src/ads { Part }
import ../../src/standing { Stage }

pub view KindIcon(kind: Kind) {
  live icon = match kind {
    :opening => icons.zap
    :scene => icons.gamepad_2
    :closing => icons.flag
  }

  <Icon name={@icon} class="kind-icon kind-{kind.name}"/>
}

// A web address is a link, and anything else, such as a folder, is shown as it was typed.
pub view VideoLocation(location: Str, label: Str) {
  is_on_web = location.trim().starts_with("https://") or location.trim().starts_with("http://")

  if is_on_web and safe_href(location) is some(href) {
    <a class="location" href={href} target="_blank" rel="noreferrer">
      {label}
      <Icon name={icons.external_link}/>
    </a>
  } else if not location.is_blank() {
    <code class="location">{location}</code>
  }
}

// One of an ad's pieces, which stands out if it's missing.
pub view PartChip(part: Part, kind: Kind) {
  <span class="part" class.missing={part.is_missing}>
    if part.is_missing {
      <Icon name={icons.circle_dashed}/>
      <span class="sr-only">"Missing: "</span>
    } else {
      <KindIcon kind={kind}/>
    }
    {part.name}
  </span>
}

pub view StageBadge(stage: Stage, parts: List<Part>) {
  <span
    class="badge"
    class.success={stage is :ready}
    class.primary={stage is :assembled}
    class.warning={stage is :waiting}
  >
    {stage_text(stage, parts)}
  </span>
}

pub fn stage_text(stage: Stage, parts: [Part]) -> Text {
  match stage {
    :ready => "Ready"
    :assembled => "Assembled"
    :canceled => "Canceled"
    :waiting => "Lacks {parts.count(part => part.is_missing)}"
  }
}
