// What a visitor sees, whichever screen they came for.
import ../../share/tulip { Profile }
import ./portrait { Portrait }
import ./sign_in { SignInForm }

const border: List<Profile> = [
  Profile { name: "Duc van Tol", group: :duc_van_tol, petal: :yellow, flame: :scarlet },
  Profile { name: "Black Parrot", group: :parrot, petal: :purple },
  Profile { name: "Zomerschoon", petal: :ivory, flame: :crimson },
  Profile { name: "Peach Blossom", group: :double, petal: :pink },
  Profile { name: "Absalon", petal: :yellow, flame: :mahogany },
]

pub view Welcome() {
  <main class="welcome">
    <div class="introduction">
      <h1>"Tulips Worth Waiting For"</h1>
      <p>
        "Rare tulips can't be hurried. Join the line for a few bulbs from a Dutch hobbyist's garden, and see which summer is likely to be yours."
      </p>
      <div class="border">
        for profile in border key profile.name { <div><Portrait profile={profile}/></div> }
      </div>
    </div>
    <div class="door"><SignInForm/></div>
  </main>
}
