// How an engine is drawn and named.
import ../../share/livery { Livery }
import ../../src/engines { Nameplate }

// A tank engine from the side, in its livery.
pub view Locomotive(livery: Livery, ...svg) {
  <svg class="locomotive" viewBox="0 0 200 100" aria-hidden="true" style.color={livery.paint} ...>
    <g class="steam">
      <circle cx="146" cy="10" r="7"/>
      <circle cx="134" cy="8" r="6"/>
      <circle cx="122" cy="7" r="4.5"/>
      <circle cx="111" cy="7" r="3"/>
    </g>
    <path class="brass" d="M104 37v-6a8 8 0 0 1 16 0v6zM76 37l2-10h5l2 10zM149 18h16v4h-16z"/>
    <path class="iron" d="M151 22h12l-1 15h-10zM144 36h24q6 15 0 32h-24zM27 19q21-6 42 0v3H27z"/>
    <path class="paint" d="M64 36h80v32H64zM31 22h34v46H10V42h21z"/>
    <rect class="glass" x="39" y="28" width="18" height="13" rx="3"/>
    <rect class="lining" x="69" y="47" width="62" height="17" rx="3"/>
    <rect class="lining" x="14" y="47" width="46" height="17" rx="3"/>
    <path class="beam" d="M7 68h174v6H7z"/>
    <path class="iron" d="M1 67h3v8H1zM4 70h3v2H4zM184 67h3v8h-3zM181 70h3v2h-3zM141 74h24v9h-24z"/>
    for x in [50, 84, 118] { <circle class="wheel" cx={x} cy="82" r="13"/> }
    for x in [21, 169] { <circle class="wheel" cx={x} cy="88" r="7"/> }
    <path class="rod" d="M50 86h68l24-7"/>
    <path class="rail" d="M0 98h200"/>
  </svg>
}

// The engine's number on a brass-edged plate, and then its name.
pub view EngineName(plate: Nameplate) {
  <span class="engine-name">
    <span class="plate" style.background-color={plate.livery.paint}>{plate.number}</span>
    " {plate.name}"
  </span>
}
