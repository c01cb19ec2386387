// The small marks that stand for a document or a coverage, wherever one is shown.
import icons { Icon }
import ./patent { Number }
import ./verdict { Coverage }

const ink_count = 6

// Which of the style sheet's colors a document has.
pub fn ink(document: Number) -> Int { document % ink_count }

pub view DocumentTag(document: Number) {
  <span class="tag ink-{ink(document)}">"D{document}"</span>
}

// Each coverage has a shape as well as a color.
pub view CoverageIcon(coverage: Coverage) {
  match coverage {
    :single => <Icon name={icons.file_check}/>
    :combined => <Icon name={icons.layers}/>
    :unfound => <Icon name={icons.search}/>
    :blank => <Icon name={icons.circle_dashed}/>
  }
}

pub view IconButton(label: Str, children: view(), ...button) {
  <button type="button" class="icon ghost" aria-label={label} data-tip={label} ...>
    children()
  </button>
}
