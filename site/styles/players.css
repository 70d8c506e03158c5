/* Who's playing, and the list of players. */

.who { flex: 1; font-size: 0.875rem; line-height: 1.15; text-align: center; color: #c4c7b0 }
.who strong { color: #fff3d1 }

/* A name is shown whole and just as it was typed, however wide it is. */
.who, dialog, .players .name { overflow-wrap: anywhere; white-space: pre-wrap }

/* But in a game it mustn't push the field out of view. */
.playing .who { min-width: 0; max-height: 4lh; overflow: clip }

.players header { display: flex; justify-content: space-between; align-items: center }
.players ul { display: grid; gap: 0.3rem; margin-block: 0.8rem 1rem; padding: 0; list-style: none; outline: none }
.players li { display: flex; gap: 0.2rem; align-items: center; margin: 0 }
.players .icon { flex: none }
.players .name { flex: 1; justify-content: start; min-width: 0; height: auto; text-align: start }
.players .name[aria-current="true"] { color: var(--gold); box-shadow: inset 0 0 0 1px var(--gold) }
.refusal { color: var(--wrong) }
