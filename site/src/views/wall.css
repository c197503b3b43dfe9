.wall { min-height: 100%; background: var(--well) }
.bar { position: sticky; top: 0; z-index: 1; display: flex; flex-wrap: wrap; align-items: center; gap: 0.5rem 1.5rem; padding: 0.8rem 1rem; background: var(--well) }
.tiles { display: grid; grid-template-columns: repeat(auto-fill, minmax(16rem, 1fr)); gap: 0.3rem 0.6rem; padding: 0 1rem 1rem }
.tile { position: relative; display: block; height: auto; min-width: 0; padding: 0; background: none; text-align: start }
.tile > svg { display: block; width: 100%; height: auto; border-radius: 5px 5px 0 0; background: linear-gradient(105deg, #46597f, #6f6a8c 60%, #b3807a) }
.tile:hover > svg { filter: brightness(1.15) }
.tile small { display: block; overflow: hidden; color: var(--muted-foreground); font-size: 11px; text-overflow: ellipsis; white-space: nowrap }
.elapsed { display: block; height: 2px; background: var(--stretch); transform-origin: left }
.corner { position: absolute; top: 3px; right: 3px }
