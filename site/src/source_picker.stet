// Shows the old feature that an amended one takes its wires from, and offers all the others.
import icons { Icon }
import widgets/combobox
import ./amendment { Source }
import ./expansion { Place, expand, feature_at }
import ./marks { DocumentTag }
import ./same_words { words_key }
import ./verdict
import ./workspace

// The list draws every option. Typing a number or some words finds those past this many.
const most_offered = 100

// `text` has the words of the amended feature, which is at `place`.
pub view SourcePicker(place: Place, text: Str, source: Source, on.choose: Source) {
  var is_open = false

  fn close() {
    @is_open = false
    Window.focus("source-{place.claim}-{place.index}")
  }

  <div class="picker">
    <button
      type="button"
      id="source-{place.claim}-{place.index}"
      class="plain source"
      class.undecided={source is :undecided}
      aria-label="Source of {place.label()}"
      aria-describedby="chosen-{place.claim}-{place.index}"
      aria-expanded={@is_open}
      on.click={@is_open = true}
    >
      <span id="chosen-{place.claim}-{place.index}"><SourceName source={source}/></span>
      <Icon name={icons.chevron_down}/>
    </button>
    if @is_open {
      <Search
        text={text}
        on.pick={
          on.choose(value)
          close()
        }
        on.cancel={close()}
        on.leave={@is_open = false}
      />
    }
  </div>
}

view Search(text: Str, on.pick: Source, on.cancel, on.leave) {
  var query = ""
  live offered = sources_for(text, words_key(@query))
  live mode: combobox.Mode = if @query.is_blank() { :suggest } else { :auto_highlight }
  live shown = @offered[..min(@offered.size, most_offered)]
  live list = combobox.choices(@shown, mode: @mode, on.pick: on.pick(value))

  task open_list { @list.open() }

  // Enter would otherwise accept the whole form, and Escape would discard it.
  fn press(key: KeyEvent) {
    if key.key is "Enter" | "Escape" { key.prevent_default() }
    if key.key == "Escape" { on.cancel() } else { _ = @list.press(key) }
  }

  <input
    autofocus
    role="combobox"
    autocomplete="off"
    aria-label="Find an old feature"
    aria-autocomplete="list"
    aria-expanded={@list.is_showing}
    aria-controls={@list.id}
    aria-activedescendant={@list.active_id}
    placeholder={
      if @offered.size > most_offered {
        "Type a number or words to find more"
      } else {
        "Type a number or words"
      }
    }
    value={edit @query}
    on.input={@list.start_over()}
    on.keydown={press(event)}
    on.blur={on.leave()}
  />
  <combobox.Listbox list={@list} no_options="No matches" popup_label="Old features">
    view row(source) { <SourceName source={source}/> }
  </combobox.Listbox>
}

// Those with the number that's typed come first, and then those with the feature's own words.
fn sources_for(text: Str, query: Str) -> List<Source> {
  own = words_key(text)
  ranked = expand(workspace.patent, workspace.patent.claim_numbers()).filter_map(place => {
    words = words_key((try feature_at(workspace.patent, place)).text)
    if not "old {place.label()} {words}".contains(query) { return none }
    some((place.label() != query, words != own, place))
  })

  nothing: List<Source> = if "no source none".contains(query) { [:nothing] } else { [] }
  nothing + ranked.sorted_by(it => (it.0, it.1)).map(it => Source.feature(it.2))
}

view SourceName(source: Source) {
  match source {
    :feature(place) => <OldFeature place={place}/>
    :nothing => <span class="muted">"No source"</span>
    :undecided => <b>"Choose a source"</b>
  }
}

pub view OldFeature(place: Place) {
  feature = feature_at(workspace.patent, place) else return

  <span class="old">
    <b>"Old {place.label()}"</b>" {feature.text}"
    for document in verdict.wired_documents(workspace.patent, place) {
      " "<DocumentTag document={document} passage={feature.wires[document]}/>
    }
  </span>
}
