// The questions in an arrival report.
import editing { Draft }
import icons { Icon }
import ../../share/ratings { Area, Findings, Rating }
import ./marks { AreaIcon }

pub view FindingsFields(edit findings: Draft<Findings>) {
  <div class="questions">
    <Question area={:shelves} rating={edit @findings.ratings.shelves}/>
    <Question area={:coffee} rating={edit @findings.ratings.coffee}/>
    <Question area={:trash} rating={edit @findings.ratings.trash}/>
    <Question area={:register} rating={edit @findings.ratings.register}/>
  </div>
  <label>
    "Note (optional)"
    <textarea
      value={edit @findings.note}
      placeholder="What was wrong? Your manager and the last cashier can read this."
    ></textarea>
  </label>
}

view Question(area: Area, edit rating: Draft<Rating>) {
  <div class="question" role="radiogroup" aria-label={area.label}>
    <span class="icon-box"><AreaIcon area={area}/></span>
    <div class="words">
      <strong>{area.label}</strong><small class="muted">{area.standard}</small>
    </div>
    <div class="choices">
      for choice in Rating.all {
        <label class="choice {choice.name}">
          <input
            type="radio"
            aria-label="{area.label} {choice.name}"
            value={choice.name}
            checked={edit @rating}
          />
          <Icon name={if choice is :fine { icons.thumbs_up } else { icons.thumbs_down }}/>
          {choice.label}
        </label>
      }
    </div>
  </div>
}
