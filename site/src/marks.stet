// The small marks that stand for a document, a coverage or a new feature, wherever one is shown.
import icons { Icon }
import ./patent { Number }
import ./verdict { Coverage }
import ./wording { Finding }

const ink_count = 6

// Which of the style sheet's colors a document has.
pub fn ink(document: Number) -> Int { document % ink_count }

pub view DocumentTag(document: Number, passage: Str = "") {
  <span class="tag ink-{ink(document)}" data-tip={if passage.is_empty() { none } else { passage }}>
    "D{document}"
  </span>
}

pub view NewMark() {
  <span class="new" title="The last amendment brought in these words.">"New"</span>
}

// Each coverage has a shape as well as a color.
pub view CoverageIcon(coverage: Coverage) {
  match coverage {
    :single => <Icon name={icons.file_check}/>
    :combined => <Icon name={icons.layers}/>
    :unfound => <Icon name={icons.search}/>
    :blank => <Icon name={icons.circle_dashed}/>
  }
}

pub view IconButton(label: Str, children: view(), ...button) {
  <button type="button" class="icon ghost" aria-label={label} data-tip={label} ...>
    children()
  </button>
}

pub view FindingButton(finding: Finding, ...button) {
  <button class="plain finding tinted is-{finding.coverage.name}" ...>
    <CoverageIcon coverage={finding.coverage}/>
    <span class="clipped">{finding.text}</span>
  </button>
}

// A cell for each feature of an expanded claim, which is filled if the document discloses it.
pub view Reach(document: Number, disclosed: [Bool]) {
  <span class="reach ink-{ink(document)}" aria-hidden="true">
    for at, is_disclosed in disclosed key at { <i class.filled={is_disclosed}></i> }
  </span>
}
