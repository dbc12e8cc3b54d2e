// The neighbors' faces.
import ./streets { Neighbor }

pub view Portrait(neighbor: Neighbor) {
  <svg
    class="portrait look-{neighbor.look.name} skin-{neighbor.complexion.name}"
    viewBox="0 0 40 40"
    aria-hidden="true"
  >
    <rect class="backdrop" width="40" height="40"/>
    match neighbor.look {
      :bun => <circle class="hair" cx="20" cy="7" r="4.5"/>
      :bob => <path class="hair" d="M9 27V18a11 11 0 0 1 22 0v9z"/>
      :curls => <path
        class="hair"
        d="M11 24a4 4 0 0 1-2-7a4.5 4.5 0 0 1 4-7a5 5 0 0 1 7-2a5 5 0 0 1 7 2a4.5 4.5 0 0 1 4 7a4 4 0 0 1-2 7z"
      />
      else => {}
    }
    <ellipse class="coat" cx="20" cy="41" rx="14" ry="11"/>
    <ellipse class="skin" cx="20" cy="20" rx="8.5" ry="9.5"/>
    match neighbor.look {
      :cap => <path class="coat" d="M10.5 16a9.5 8 0 0 1 19 -1l4 2z"/>
      :beard => <path class="hair" d="M11.5 15l2 7q6.5 2 13 0l2-7q2 16-8.5 17t-8.5-17z"/>
      else => <path class="hair" d="M11 19a9 9.5 0 0 1 18 0q-6-1-9-5q-3 4-9 5z"/>
    }
    <path class="features" d="M16.5 19.5v.5M23.5 19.5v.5"/>
    <path class="smile" d="M17.5 24.5q2.5 2 5 0"/>
    if neighbor.look == :bun {
      <path class="glasses" d="M19 20a2.6 2.6 0 1 0 0 .1h2a2.6 2.6 0 1 0 0-.1z"/>
    }
  </svg>
}
