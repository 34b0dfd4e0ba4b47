// An employee's own version of the handbook.
import ./layout { Shell }

view MyHandbook() at "/" in Shell {
  <title>"My handbook"</title>
  <h1>"My handbook"</h1>
  <p class="empty">"The handbook hasn't been published yet."</p>
}
