// The small signs that stand for the same thing on every screen.
import icons { Icon }
import ../../share/ratings { Area }
import ../../share/verdicts { Verdict }
import ../../src/records { ExplanationStage }

pub view AreaIcon(area: Area) {
  match area {
    :shelves => <Icon name={icons.shelving_unit}/>
    :coffee => <Icon name={icons.coffee}/>
    :trash => <Icon name={icons.trash_2}/>
    :register => <Icon name={icons.banknote}/>
  }
}

// Each verdict has a shape as well as a color.
pub view VerdictIcon(verdict: Verdict) {
  match verdict {
    :fixed => <Icon name={icons.wrench}/>
    :kept_up => <Icon name={icons.check}/>
    :inherited => <Icon name={icons.corner_down_right}/>
    :let_slip => <Icon name={icons.trending_down}/>
  }
}

pub view VerdictBadge(verdict: Verdict) {
  <span class="badge verdict {verdict.name}"><VerdictIcon verdict={verdict}/>{verdict.label}</span>
}

pub view AreaVerdict(area: Area, verdict: Verdict) {
  <span class="badge verdict {verdict.name}">
    <AreaIcon area={area}/>
    "{area.label}: {verdict.label}"
  </span>
}

table reply_label(stage: ExplanationStage) -> Str? {
  :unexplained or :explained => none
  :answered                  => "Manager replied"
  :answered_before_change    => "Manager replied to an earlier version"
}

// This shows nothing until there's a reply.
pub view RepliedBadge(stage: ExplanationStage) {
  if reply_label(stage) is some(label) { <span class="badge primary replied">{label}</span> }
}
