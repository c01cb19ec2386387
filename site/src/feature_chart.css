.wording { display: block; min-width: min(290px, 50vw); overflow-wrap: anywhere }
.heirs { display: block; white-space: normal }
.pill { padding: 4px 8px; border-radius: 6px; font-size: 12px }
.toggle { display: block; width: 100%; overflow: hidden; font-weight: 600; text-overflow: ellipsis; white-space: nowrap }
.toggle:hover { box-shadow: inset 0 0 0 1.5px var(--tone) }
