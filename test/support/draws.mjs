// Returns a function that draws a whole number below its limit. The same seed draws the same ones.
export const drawsFrom = (seed) => (limit) => (seed = seed * 48_271 % 2_147_483_647) % limit;
