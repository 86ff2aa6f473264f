p {
  flex: 1 1 18rem;
  align-content: center;
  min-height: 2lh;
  margin: 0 0 0 0.4rem;
  color: #e6d3b8;
  line-height: 1.3;
}
