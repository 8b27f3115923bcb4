// What a visitor sees before they've signed in.
import icons { Icon }
import ./sign_in { SignInForm }

pub view Welcome() {
  <main class="welcome">
    <div class="stack">
      <span class="emblem"><Icon name={icons.cooking_pot}/></span>
      <h1>"Best of What You Tasted"</h1>
      <p class="lead">"A cook-off ballot for crowds who can't try everything."</p>
      <ul>
        <li><Icon name={icons.list_checks}/>"Tick the pots that you tried."</li>
        <li><Icon name={icons.star}/>"Pick your favorite among them."</li>
        <li>
          <Icon name={icons.trophy}/>
          "Each pot is judged only by those who tried it."
        </li>
      </ul>
    </div>
    <SignInForm/>
  </main>
}
