import ../rules/samples { picture_title }
import ./picture { Picture }

pub view Masthead() {
  <header>
    <h1>"Photo License Quote"</h1>
    <p class="prose">
      "Someone wants to use " <cite>"“{picture_title}.”"</cite>
      " Five questions will tell you whether you can say yes, and what to charge."
    </p>
    <div class="picture"><Picture/></div>
  </header>
}
