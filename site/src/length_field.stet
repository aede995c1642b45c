// A length in a form, as a box for the feet and a box for the inches.
import editing { Draft }
import ../../share/length { Length }

// `of` says what's being measured, so that a screen reader can tell a form's lengths apart.
pub view LengthField(label: Str, of: Str, edit length: Draft<Length>) {
  <fieldset class="length">
    <legend>{label}</legend>
    <div>
      <label class="input">
        <input
          aria-label="{of}: {label}, feet"
          inputmode="numeric"
          value={edit @length.feet}
          required
        />
        <span>"ft"</span>
      </label>
    </div>
    <div>
      <label class="input">
        <input
          aria-label="{of}: {label}, inches"
          inputmode="numeric"
          value={edit @length.inches}
          required
        />
        <span>"in"</span>
      </label>
    </div>
  </fieldset>
}
