import icons { Icon }

pub view Warning(text: Str) {
  <small class="caution"><Icon name={icons.triangle_alert}/><span>{text}</span></small>
}
