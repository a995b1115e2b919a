// A course's prize names, and which of their rosettes the player holds.
import ../art/rosette { Rosette }
import ../rules/course { Course }
import ../rules/prizes { prizes_on }
import ../saved

pub view PrizeList(course: Course) {
  <ul class="prizes" aria-label="Prize names">
    for prize in prizes_on(course) {
      is_held = saved.log.holds(prize)
      <li class.held={is_held}>
        <span class="ribbon"><Rosette is_won={is_held}/></span>
        <b>"{prize.words} "</b>
        <small>
          if is_held { "held" } else { "to win" }
        </small>
      </li>
    }
  </ul>
}
