// A short list of shares, each with a bar.
import ./words

pub data Share { key label: Text, share: F64 }

pub view Bars(label: Str, shares: [Share]) {
  <ul aria-label={label}>
    for it in shares {
      <li>
        <span>{it.label}</span>
        <span class="track graphic"><i style.width="{it.share * 100.0}%"></i></span>
        <b>{words.chance(it.share)}</b>
      </li>
    }
  </ul>
}
