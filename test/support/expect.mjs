// A script goes on after a failure, so that one run lists them all.
export function expect(holds, complaint) {
  if (holds) return;
  console.error(`failed: ${complaint}`);
  process.exitCode = 1;
}
