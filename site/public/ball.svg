<svg xmlns="http://www.w3.org/2000/svg" viewBox="-23 -23 46 46" stroke="#26212b" stroke-width="3"><circle r="20" fill="#e0452f"/><path d="M-19 -6Q0 2 19 -6V6Q0 14 -19 6Z" fill="#fffdf6"/></svg>
