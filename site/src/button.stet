// A browser drops the focus from a disabled button, so this one is only marked as disabled.
pub view Button(is_enabled: Bool, children: view(), on.press) {
  <button aria-disabled={not is_enabled} on.click={if is_enabled { await on.press() }}>
    children()
  </button>
}
