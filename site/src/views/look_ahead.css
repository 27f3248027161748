.look-ahead { display: flex; align-items: center; gap: 1rem; max-width: 44rem; margin: 0.5rem auto 0 }
label { display: block; white-space: nowrap }
output { font-size: 1.1rem; font-weight: 700 }

.track { position: relative; flex: 1; height: 2rem }

/* The inset is half of the thumb, which is as far as its middle gets from either end. */
.years { position: absolute; inset: 0.7rem 0.75rem }
.years span { position: absolute; width: 3.3%; height: 100%; border-radius: 2px; background: var(--rule); translate: -50%; transition: background-color 0.4s }
.years .flown { background: #66739a }
.years .viable { background: var(--fuel) }
.years .failing { background: var(--alarm) }

input { position: relative; display: block; width: 100%; height: 100%; margin: 0; background: none; cursor: grab; appearance: none }
input::-webkit-slider-runnable-track { height: auto; background: none }
input::-moz-range-track { background: none }
input::-webkit-slider-thumb { width: 1.5rem; height: 1.6rem; margin: 0; border: 2px solid #fff; border-radius: 5px; background: #fff3; appearance: none }
input::-moz-range-thumb { box-sizing: border-box; width: 1.5rem; height: 1.6rem; border: 2px solid #fff; border-radius: 5px; background: #fff3 }
