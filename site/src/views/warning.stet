import icons { Icon }

// A sentence at the top of the page, with a button that dismisses it.
pub view Warning(on.dismiss, children: view(), ...div) {
  <div class="alert warning" role="alert" ...>
    <p>children()</p>
    <button class="ghost icon" aria-label="Dismiss" on.click={on.dismiss()}>
      <Icon name={icons.x}/>
    </button>
  </div>
}
