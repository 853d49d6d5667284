// What stands in for the figures once another tab has taken up the town.

pub view Elsewhere() {
  <div id="elsewhere" on.mount={Window.scroll_into_view("elsewhere")}>
    <p role="alert">"This town has gone on in another tab."</p>
    <button class="primary" on.click={Nav.reload()}>"Bring it here"</button>
  </div>
}
