// What she has earned in an edition.
import icons { Icon }
import ./editions { Edition }
import ./progress { best, has_star, is_ticked }

// A tick if she has made it true, and a star beside it if she has done that in par.
pub view Honors(edition: Edition) {
  if is_ticked(edition) {
    <span class="honors">
      <span class="tick" role="img" aria-label="made true"><Icon name={icons.check}/></span>
      if has_star(edition) {
        <span class="star" role="img" aria-label="star, for a best in par">
          <Icon name={icons.star}/>
        </span>
      }
    </span>
  }
}

pub view Best(edition: Edition) {
  if best(edition) is some(meddles) { <span class="best">"Best {meddles}"</span> }
}
