import icons { Icon }
import widgets/toasts

pub view Layout(children: view()) {
  <header class="masthead">
    <a class="name" href="/"><Icon name={icons.egg_off}/>"What Can I Use Instead"</a>
    <a class="table-link" href="/ingredients" aria-label="Ingredient table">
      <Icon name={icons.book_open}/><span class="wide-only">"Ingredient table"</span>
    </a>
  </header>
  <main>children()</main>
  <footer>
    "Brands differ, so read the label on anything you use. This page isn't medical advice. "
    "Your recipes stay in this browser."
  </footer>
  <toasts.ToastList/>
}
