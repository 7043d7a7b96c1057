.interests { --garment-size: 1.5rem; display: grid; grid-template-columns: repeat(auto-fit, minmax(14rem, 1fr)); gap: 0.35rem 1rem; width: 100% }
.interests label { display: flex; align-items: center; gap: 0.35rem; font-weight: 400; white-space: nowrap }
.interests select { width: 7.6rem; margin-inline-start: auto }
