// Fakes a clipboard that won't copy. A browser that asks the person first can take any time to refuse.
steps.refuse_copies_after = (milliseconds) => {
  const refusal = new DOMException("Write permission denied.", "NotAllowedError");
  document.execCommand = () => false;
  navigator.clipboard.writeText = () => new Promise((_, refuse) => setTimeout(() => refuse(refusal), milliseconds));
};
