import icons { Icon }

// A button that has only an icon, and gives its name in a tooltip.
pub view Tool(label: Str, icon: icons.Drawing, ...button) {
  <button class="ghost icon" aria-label={label} data-tip={label} ...><Icon name={icon}/></button>
}
