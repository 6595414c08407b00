// The fields that forms share.

// An input and its label. If what's typed is refused, Stet puts the reason after the label, inside
// the div.
pub view Field(label: Str, hint: Str = "", ...input) {
  <div>
    <label>{label} <input .../></label>
    if not hint.is_empty() { <small class="hint">{hint}</small> }
  </div>
}

// For a mile or a distance. Without the pattern, a slip such as 1e2 would be read as 100.
pub view MilesField(label: Str, ...Field) {
  <Field label={label} inputmode="decimal" pattern="[^eE]*" title="Use digits, as in 42.5." .../>
}

// Goes around `FromMile` and `ToMile`. The server refuses a closure's place as "mile", so the pair
// has that name.
pub view ClosureEnds(children: view()) {
  <fieldset name="mile"><div class="fields">children()</div></fieldset>
}

pub view FromMile(...MilesField) {<MilesField label="From mile" name="first" required .../>}
pub view ToMile(...MilesField) {<MilesField label="To mile" name="last" required .../>}
