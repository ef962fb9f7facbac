// What a visitor sees at any address, until they sign in.
import ./round_charts { Pie }
import ./sign_in { SignInForm }

const captions: List<Text> = [
  "A whole vote to begin",
  "Half, once you've won a book",
  "A third, after two",
]

pub view Welcome() {
  <main>
    <div class="pitch stack">
      <p class="eyebrow">"For book clubs"</p>
      <h1>"A Season for Everyone"</h1>
      <p class="lead">
        "Nominate books, and tick all those you'd be glad to read. The season is filled one book at a time, with more say for whoever has gotten least so far."
      </p>
      <ol>
        for won, caption in captions key won {
          <li><Pie divisor={won + 1} is_mine={false}/>{caption}</li>
        }
      </ol>
    </div>
    <SignInForm/>
  </main>
}
