.sign {
  --size: var(--sign, 14px);
  display: inline-block; flex: none; box-sizing: border-box; width: var(--size); height: var(--size);
  border: 2px solid; background: #0b1424; box-shadow: 0 0 0 1.5px #0b1424; vertical-align: middle;
}

/* Ice is a diamond and air is a ring. A carried note is only a broken outline. */
.ice { color: #9fe6ff; background: currentColor; rotate: 45deg; scale: 0.85 }
.air { color: #f0d9b5; border-radius: 50% }
.carried { border: 1px dashed; background: #0b1424 }
.proposed { color: var(--lamp) }
.given { color: #8fb4cf; rotate: none; scale: 0.55 }

.flag {
  position: absolute; top: 0; left: 0; width: calc(var(--sign, 14px) * 0.65); border-radius: 3px;
  background: var(--bad); color: #0b1424; font: 800 calc(var(--sign, 14px) * 0.85) / 1.15 var(--font-sans); text-align: center;
}
