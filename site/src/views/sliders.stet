// The sliders that the forms share.
import ../rules/forms
import ../rules/model { Amount }

pub view SizeSliders(edit cpu: Amount, edit memory: Amount) {
  <Slider label="Cores for each copy" max={forms.largest_size.cpu} amount={edit @cpu}/>
  <Slider label="GiB for each copy" max={forms.largest_size.memory} amount={edit @memory}/>
}

pub view Slider(label: Str, max: Int, edit amount: Amount) {
  <label>
    <span class="slider-label">{label}<b>"{@amount}"</b></span>
    <input type="range" aria-label={label} min="1" max={max} value={edit @amount}/>
  </label>
}
