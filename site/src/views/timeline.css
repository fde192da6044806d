.timeline { position: relative; width: min(100% - 112px, 480px); margin: 0 auto }
button { position: absolute; right: calc(100% + 12px); top: -2px; border-radius: 50% }

/* It's out of the flow, so that the slider stays under the pointer as it comes and goes. */
.guess {
  position: absolute; z-index: var(--layer-guess); inset: auto -48px calc(100% - 1px); width: fit-content; margin: 0 auto; padding: 0 10px;
  border: 1px dashed var(--lamp); border-radius: 8px; background: #10131e; color: var(--lamp);
  font-size: 0.8rem; line-height: 1.3; text-align: center; pointer-events: none;
}

input { appearance: none; display: block; width: 100%; height: 28px; min-height: 0; margin: 0; background: none; cursor: pointer }
input::-webkit-slider-runnable-track { height: 6px; border-radius: 3px; background: linear-gradient(90deg, #e8f7ff, #6fd3f5, #a59bff) }
input::-moz-range-track { height: 6px; border-radius: 3px; background: linear-gradient(90deg, #e8f7ff, #6fd3f5, #a59bff) }
input::-webkit-slider-thumb { appearance: none; width: 24px; height: 24px; margin-top: -9px; border: 4px solid var(--rock); border-radius: 50%; background: var(--lamp); box-shadow: none }
input::-moz-range-thumb { box-sizing: border-box; width: 24px; height: 24px; border: 4px solid var(--rock); border-radius: 50%; background: var(--lamp); box-shadow: none }

.stops { display: flex; justify-content: space-between; margin: 0 -28px }
.stops span { width: 80px; padding: 2px 0; text-align: center; color: #8b98b3; font-size: 0.82rem; cursor: pointer }
.stops .now { color: var(--winter); font-weight: 650 }
