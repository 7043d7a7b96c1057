.interests { --garment-size: 1.5rem; display: grid; grid-template-columns: repeat(auto-fit, minmax(14rem, 1fr)); gap: 0.35rem 1rem; width: 100% }
.interests label { display: grid; grid-template-columns: auto 1fr 7.3rem; align-items: center; gap: 0.35rem; font-weight: 400 }
